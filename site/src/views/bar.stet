pub type Tone = native | weed | reference

// A figure in a table, with a bar that's `share` full.
pub view Bar(share: F64, label: Str, tone: Tone = :native) {
  <span class="bar">
    {label}
    <span class="track">
      <span class="fill tone-{tone.name}" style.width="{100.0 * share}%"></span>
    </span>
  </span>
}
