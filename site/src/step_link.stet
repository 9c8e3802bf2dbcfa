import ./playhead

pub view StepLink(index: Size) {
  <button class="link" on.click={playhead.go_to(index)}>"step {index + 1}"</button>
}
