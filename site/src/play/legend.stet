// What to do, shown until a strip is chosen.
import icons { Icon }
import ../rules/stencils { Scale }

pub view Legend(given: [Scale], on.browse) {
  <section class="panel" aria-label="What to do">
    <h3>"Three stencils cut this lace. Find them."</h3>
    <p>
      "The " <b class="scale-large">"large"</b> " one drops some ninths of the triangle. The "
      <b class="scale-middle">"middle"</b> " one cuts every ninth that survives, and the "
      <b class="scale-small">"small"</b> " one cuts what’s left. "
      "In a triangle that points down, a stencil gets a half turn."
    </p>
    <p>
      "Each pin counts the pieces that remain along its strip. Click a stencil’s cell once to "
      <b>"keep"</b> " it, and again to " <b>"cut"</b> " it, until every pin turns green."
    </p>
    for scale in Scale.all if given.size == 2 and not given.has(scale) {
      <p>
        "To warm up, two are given. Find the "
        <b class="scale-{scale.name}">{scale.name}</b>
        " one."
      </p>
    }
    <div class="row">
      <button on.click={on.browse()}><Icon name={icons.search}/>"Look along a strip"</button>
      <small class="muted">"or click any pin"</small>
    </div>
  </section>
}
