// Small parts that several screens share.
import icons { Icon }

// A button that makes or takes back a decision. The next cluster or row takes its place at once, so
// a double click's second half is ignored.
pub view DecisionButton(children: view(), on.press, ...button) {
  <button ... on.click={if event.click_count < 2 { on.press() }}>
    children()
  </button>
}

// A warning about doubtful files. Its children may list the reasons.
pub view DoubtNote(summary: Str, children: view()) {
  <aside class="doubt-note">
    <Icon name={icons.triangle_alert}/>
    <strong>{summary}</strong>
    children()
  </aside>
}

// Has `list` draw the first few items, and four times as many after each click.
pub view ShowMore<T: Copy + Owned>(items: [T], at_first: Size, list: view([T])) {
  var shown_count = at_first

  list(items[..min(@shown_count, items.size)])
  if items.size > @shown_count {
    <button class="link" on.click={@shown_count *= 4}>
      "Show more of the {items.size.with_commas()}"
    </button>
  }
}
