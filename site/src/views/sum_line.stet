// A sum that's set out as a row of tiles.

// A tile has a label, a figure, and maybe a note of where the figure comes from.
pub data Term { label: Text, figure: Text, note: Text = "", is_key: Bool = false }

pub view SumLine(terms: [Term], total: Int?) {
  <div class="sum">
    for i, term in terms key i {
      if i > 0 { <span class="operator">" + "</span> }
      <span class="term" class.key={term.is_key}>
        <small>"{term.label} "</small>
        <b>{term.figure}</b>
        if not term.note.is_empty() { <small>" {term.note}"</small> }
      </span>
    }
    if total is some(sum) { <b class="result">" = {sum}"</b> }
  </div>
}
