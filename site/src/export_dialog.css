/* The top is fixed, so that the tabs stay put when a shorter file is shown. */
.export { width: 44rem; margin-top: 7vh; --code-max-height: 42vh }
