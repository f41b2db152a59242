// The twin canvases.
import icons { Icon }
import ../rules/mirror { mirror }
import ../rules/pair { Pair }
import ../rules/review { Review }
import ../rules/tree { root }
import ./arabic_canvas { ArabicCanvas }
import ./canvas { Canvas }
import ./overlays { KeptGroups, Selection }

pub view Stage(review: Review) {
  screen = review.pair.source[root] else return

  <div class="stage" class.stacked={screen.width > screen.height}>
    <Original pair={review.pair}/>
    <div class="axis"></div>
    <Arabic review={review}/>
  </div>
}

view Original(pair: Pair) {
  var is_mirrored = false
  live layout = if @is_mirrored { mirror(pair.tree, pair.source) } else { pair.source }

  <section class="twin">
    <header>
      <h2>
        if @is_mirrored { "Expected mirror" } else { "Left to right" }
      </h2>
      <button class="small" aria-pressed={@is_mirrored} on.click={@is_mirrored = not @is_mirrored}>
        <Icon name={icons.flip_vertical_2}/>"Mirror"
      </button>
    </header>
    <div class="easel">
      <Canvas
        id="original"
        aria-label="The left-to-right screen"
        pair={pair}
        layout={@layout}
        edition={:source}
        is_mirrored={@is_mirrored}
      >
        <KeptGroups tree={pair.tree} layout={@layout}/>
        <Selection tree={pair.tree} layout={@layout}/>
      </Canvas>
    </div>
  </section>
}

view Arabic(review: Review) {
  var shows_before = false

  task show_each_change {
    restart on review

    @shows_before = false
  }

  <section class="twin">
    <header>
      <h2>
        if @shows_before { "Arabic, as loaded" } else { "Arabic" }
      </h2>
      <button
        class="small"
        aria-pressed={@shows_before}
        disabled={review.loaded == review.pair.arabic}
        on.click={@shows_before = not @shows_before}
      >
        <Icon name={icons.eye}/>"Before"
      </button>
    </header>
    <div class="easel">
      if @shows_before {
        <Canvas
          id="arabic"
          aria-label="The Arabic screen, as it was loaded"
          pair={review.pair}
          layout={review.loaded}
          edition={:arabic}
          is_mirrored={true}
        >
          <Selection tree={review.pair.tree} layout={review.loaded}/>
        </Canvas>
      } else {
        <ArabicCanvas pair={review.pair}/>
      }
    </div>
  </section>
}
