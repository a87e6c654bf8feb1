// A bar that shows where all of the project's space stands.
import ../cleanup
import ../words

pub view Space() {
  live totals = cleanup.review.totals(cleanup.project)
  live whole = @totals.sum(total => total.bytes)

  <section aria-label="Space">
    <dl>
      <div class="whole">
        <dt>"Whole project"</dt>
        <dd>"{words.size(@whole)} " <small>{words.files(cleanup.project.file_count())}</small></dd>
      </div>
      for total in @totals {
        <div class="is-{total.standing.name}">
          <dt class="swatch">{total.standing.label}</dt>
          <dd>"{words.size(total.bytes)} " <small>{words.files(total.files)}</small></dd>
        </div>
      }
    </dl>
    <div class="space-bar" aria-hidden="true">
      for total in @totals {
        <span
          class="is-{total.standing.name}"
          style.width="{100.0 * F64(total.bytes) / F64(max(@whole, 1))}%"
        ></span>
      }
    </div>
  </section>
}
