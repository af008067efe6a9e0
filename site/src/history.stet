// Who did what to a laptop or a delivery, and when.
import avatar { Avatar }
import widgets/relative_time { RelativeTime }

// `children` is a DeedRow for each entry.
pub view History(children: view()) {
  <section>
    <h2>"History"</h2>
    <ul class="list history">children()</ul>
  </section>
}

// `children` follows the words, and may name a laptop or a crate.
pub view DeedRow(who: Str, words: Str, at: Moment, children: view()) {
  <li>
    <Avatar name={who}/>
    <div class="deed">"{who} {words}" children()</div>
    <RelativeTime class="muted" at={at} is_past={true}/>
  </li>
}
