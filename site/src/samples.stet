// Projects to try the page with.
import ./project { Project }
import ./sprite { Defaults }

pub table Sample | label: Str {
  new_icon       | "One icon too many"
  lesson         | "Six sprites, to learn from"
  interface      | "An interface kit, on several sheets"
}

pub fn Sample.project(self) -> Project {
  match self {
    :new_icon => Project { list: new_icon_list, defaults: Defaults { padding: 2 } }
    :lesson => Project {
      list: lesson_list,
      sheet_width: 256,
      sheet_height: 192,
      defaults: Defaults { padding: 4 },
      order: :listed,
    }
    :interface => Project {
      list: interface_list,
      sheet_width: 320,
      sheet_height: 320,
      defaults: Defaults { padding: 1, may_rotate: true },
    }
  }
}

// Whether there's something to lose. An example counts once anything in it has been changed.
pub fn is_own_work(project: Project) -> Bool {
  if project.last_build is not none { return true }
  not project.list.is_blank() and Sample.all.all(sample => sample.project() != project)
}

const new_icon_list = """
  # This icon is new today.
  new_trophy 56x56

  # These fit on one sheet.
  castle 176x152
  skull_boss 128x144
  world_map 144x104 rotate
  pine_tree 88x144 x2
  ship 144x104
  mountain 160x104
  cloud 144x72
  tent 120x96
  flag 56x104 rotate
  rabbit 72x64 x2
  door 72x104
  ghost 72x88 x2
  health_bar 160x32 rotate
  mana_bar 168x32 rotate
  sword 32x112 rotate
  axe 48x96 rotate
  chest 88x48 rotate
  shield 56x64
  scroll 88x40 rotate
  torch 24x80 rotate x2
  potion 32x56 rotate x3
  key 48x24 rotate x2
  heart 32x32 x3
  gem 24x24 x4
  """

const lesson_list = """
  castle 96x80
  ghost 48x56
  sword 24x104 rotate
  chest 72x48 rotate
  ship 112x72
  heart 32x32
  """

const interface_list = """
  panel 240x144 pad 4 fixed
  mini_map 128x128 pad 2
  portrait 72x96 fixed x6
  button 120x36 x8
  health_bar 180x18 x3
  mana_bar 180x18 x3
  shield 48x56 x6
  scroll 96x40 x4
  potion 28x40 x12
  star 32x32 x10
  coin 20x20 x16
  """
