import ./list_editor { ListEditor }
import ./settings_form { SettingsForm }

pub view Inputs() {
  <section class="inputs" aria-label="What to pack">
    <SettingsForm/>
    <ListEditor/>
  </section>
}
