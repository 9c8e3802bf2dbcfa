// What has changed since the last build.
import ./changes { Change, Difference }
import ./playhead
import ./sprite_art { Swatch }
import ./workbench

pub view ChangeCounts() {
  differences = workbench.differences else return

  <ul class="counts" aria-label="Changes since the last build">
    for change in Change.all {
      count = differences.count(one => one.change == change)
      <li class={change.name} class.muted={count == 0}>
        <b>{count.with_commas()}</b>" {change.name}"
      </li>
    }
  </ul>
}

pub view ChangeList() {
  match workbench.differences {
    none => <p class="muted">"Set a last build to see what has changed since."</p>
    some(differences) => if differences.all(one => one.change == :unchanged) {
      <p class="muted">"Nothing has changed since the last build."</p>
    } else {
      for change in [Change.new, :removed, :resized, :moved] {
        <Names differences={differences} change={change}/>
      }
    }
  }
}

view Names(differences: [Difference], change: Change) {
  count = differences.count(one => one.change == change)

  if count == 0 { return }

  <div class="changed {change.name}">
    <h3>"{change.label} ({count.with_commas()})"</h3>
    <ul>
      for index, one in differences {
        if one.change != change { continue }
        <li>
          <Swatch name={one.name}/>
          if change == :removed {
            <span>{one.name}</span>
          } else {
            <button class="link" on.click={playhead.go_to(index)}>{one.name}</button>
          }
        </li>
      }
    </ul>
  </div>
}
