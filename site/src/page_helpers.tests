// What the page tests share: opening the page, working its controls and reading it back.
import json
import test_tabs { BrowserTab, css, open_blank_tab }
import ./helpers { rows_of }
import ./project { Project }
import ./samples { Sample }

// Opens the page with this text as its saved project, even if it's damaged.
pub fn open_saved(text: Str) -> BrowserTab {
  tab = open_blank_tab()
  tab.store(:local, "project", text)
  tab.visit("/")
  tab
}

pub fn open_project(project: Project) -> BrowserTab { open_saved(json.encode(project)) }

// If the page then asks before it replaces the project, that's left to the caller.
pub fn choose_example(tab: BrowserTab, sample: Sample) {
  tab.click("Examples")
  tab.click(sample.label)
}

// Whether the large drawing has just these rectangles of a kind, each as (x, y, width, height).
pub fn draws(tab: BrowserTab, kind: Str, rects: [(Int, Int, Int, Int)]) -> Bool {
  tab.count(css("#drawing {kind}")) == rects.size and rects.all(((x, y, width, height)) => {
    tab.count(css("#drawing {kind}[x='{x}'][y='{y}'][width='{width}'][height='{height}']")) > 0
  })
}

pub fn position(tab: BrowserTab) -> Text { tab.texts(css("#position"))[0] }

pub fn cells(tab: BrowserTab, table: Str) -> List<Text> { tab.texts(css("{table} tbody td")) }

pub fn headline(tab: BrowserTab) -> Text { tab.texts(css(".verdict h2"))[0] }

pub fn trimmed_size(tab: BrowserTab) -> Text { tab.texts(css(".verdict .trimmed")).join("") }

// This is much quicker than typing a long list a key at a time.
pub fn paste_list(tab: BrowserTab, list: Str) {
  tab.press_in("Sprite list", "ctrl+a")
  tab.paste("Sprite list", list)
}

pub fn saved_in(tab: BrowserTab) -> Project? {
  json.try_decode<Project>(try tab.stored(:local, "project"))
}

pub fn download(tab: BrowserTab, format: Str, file_name: Str) -> Text {
  for label in ["Export", format, "Download {file_name}", "Close"] { tab.click(label) }
  tab.downloads().last()?.text() else panic("a file was downloaded")
}

pub fn exported_json(tab: BrowserTab) -> Text { download(tab, "Everything, as JSON", "atlas.json") }

pub fn exported_frames(tab: BrowserTab) -> List<Text> {
  rows_of(download(tab, "Coordinates", "coordinates.csv"))
}

pub fn exported_waste(tab: BrowserTab) -> List<Text> {
  rows_of(download(tab, "Waste", "waste.csv"))
}

pub fn drop_on_list(tab: BrowserTab, file_name: Str, bytes: [u8]) {
  tab.add_file(file_name, "", bytes)
  tab.drop_files(css(".list-editor"), [file_name])
}

pub fn load_by_button(tab: BrowserTab, file_name: Str, bytes: [u8]) {
  tab.add_file(file_name, "", bytes)
  tab.type(css(".build-bar input[type=file]"), file_name)
}

pub fn move_up(tab: BrowserTab, row: Int) {
  tab.press_in(css(".order li:nth-child({row}) button"), "space")
  tab.press("up")
  tab.press("space")
}
