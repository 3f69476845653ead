// The trees that need another look.
import ../../share/lines { Line }
import ../../share/trees { Tag }

pub view Flags(ordered: List<Line>, is_locked: Bool, on.open: Tag) {
  <Flagged
    class="alert danger"
    flagged={ordered.filter(line => line.is_missing())}
    is_locked={is_locked}
    on.open={on.open(value)}
  >
    <strong>"Missing."</strong>" These stood last time, and have to be accounted for."
  </Flagged>
  <Flagged
    class="alert warning"
    flagged={ordered.filter(line => line.is_shrinking())}
    is_locked={is_locked}
    on.open={on.open(value)}
  >
    <strong>"Shrinking."</strong>" These lower growth, unless the previous volume is corrected."
  </Flagged>
}

const most_flags = 24

view Flagged(flagged: List<Line>, is_locked: Bool, children: view(), on.open: Tag, ...div) {
  if flagged.is_empty() { return }
  <div ...>
    <div class="row flags">
      <p>children()</p>
      for line in flagged[..min(most_flags, flagged.size)] {
        if is_locked {
          <span class="tag">{line.tag}</span>
        } else {
          <button class="tag" aria-label="Check tree {line.tag}" on.click={on.open(line.tag)}>
            {line.tag}
          </button>
        }
      }
      if flagged.size > most_flags { <span>"and {flagged.size - most_flags} more"</span> }
    </div>
  </div>
}
