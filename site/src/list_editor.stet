import icons { Icon }
import uploads
import extra/code_view { CodeField, Mark }
import ./adding_files
import ./edits
import ./wording { rect_size }
import ./workbench

fn problem_marks() -> List<Mark> {
  lines = workbench.project.list.lines()
  workbench.reading.problems.map(problem => Mark {
    line: problem.line,
    start: 0,
    end: lines[problem.line - 1].size,
  })
}

pub view ListEditor() {
  // The field needs a var of its own, which these tasks keep in step with the project.
  var text = workbench.project.list

  task follow_project {
    restart on workbench.project.list

    @text = workbench.project.list
  }

  task follow_field {
    restart on @text

    edits.type_list(@text)
  }

  <uploads.DropZone class="list-editor" on.files={adding_files.add_to_list(value)}>
    <div class="field" on.focusin={workbench.break_typing()} on.paste={workbench.break_typing()}>
      <CodeField
        aria-label="Sprite list"
        placeholder="Paste one sprite on each line"
        value={edit @text}
        marks={problem_marks()}
      />
    </div>
    <LeftOut/>
    <IgnoredColumns/>
    <p class="muted">
      "Write "
      <code>"hero 64x96"</code>
      ", then any of "
      <code>"pad 2"</code> ", "
      <code>"rotate"</code> ", "
      <code>"fixed"</code>
      " and "
      <code>"x4"</code>
      " for copies. Rows such as "
      <code>"hero,64,96,2,yes"</code>
      " work too, and a heading can put their columns in any order."
      " To leave the list, press Esc and then Tab."
    </p>
    <div class="buttons">
      <uploads.FileButton
        class="small"
        accept=".png,.csv,.tsv,.txt"
        on.files={adding_files.add_to_list(value)}
      >
        <Icon name={icons.image_plus}/>"Add PNGs or a list"
      </uploads.FileButton>
      <button class="small ghost" on.click={edits.clear_list()}>"Clear"</button>
    </div>
  </uploads.DropZone>
}

view IgnoredColumns() {
  titles = workbench.reading.ignored_columns

  if titles.is_empty() { return }

  <p class="ignored" tabindex="0">
    <b>
      if titles.size == 1 { "This column is ignored:" } else { "These columns are ignored:" }
    </b>
    " {titles.join(", ")}"
  </p>
}

view LeftOut() {
  if workbench.reading.problems.is_empty() and workbench.too_large.is_empty() { return }

  <ul class="left-out" aria-label="Left out" tabindex="0">
    for problem in workbench.reading.problems {
      <li><b>"Line {problem.line} is skipped."</b>" {problem.message}"</li>
    }
    for sprite in workbench.too_large {
      <li>
        <b>"{sprite.name} is too large."</b>
        " With padding it needs {sprite.box_width()}×{sprite.box_height()},"
        " and a sheet is {rect_size(workbench.atlas.bounds)}."
      </li>
    }
  </ul>
}
