import widgets/tabs
import ./change_list { ChangeList }
import ./list_editor { ListEditor }
import ./order_list { OrderList }
import ./settings_form { SettingsForm }

table Pane | label: Str {
  list     | "Sprites"
  order    | "Order"
  changes  | "Changes"
}

pub view Inputs() {
  var pane = Pane.list

  <section class="inputs" aria-label="What to pack">
    <SettingsForm/>
    <tabs.Tabs
      id="panes"
      aria-label="Sprites, their order and their changes"
      items={Pane.all}
      selected={@pane}
      on.select={@pane = value}
    >
      view label(tab) { {tab.label} }
    </tabs.Tabs>
    <tabs.Panel id="panes" class="pane">
      match @pane {
        :list => <ListEditor/>
        :order => <OrderList/>
        :changes => <ChangeList/>
      }
    </tabs.Panel>
  </section>
}
