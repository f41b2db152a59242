// The twin canvases.
import icons { Icon }
import extra/zoomable { Zoom, Zoomable }
import ../rules/mirror { mirror, mirrored_directions }
import ../rules/pair { Pair }
import ../rules/review { Review }
import ../rules/tree { root }
import ./arabic_canvas { ArabicCanvas }
import ./canvas { Canvas }
import ./overlays { KeptGroups, Selection }

pub view Stage(review: Review) {
  var source_zoom = Zoom.new()
  var arabic_zoom = Zoom.new()
  var is_mirrored = false

  task follow_source {
    restart on @source_zoom

    @arabic_zoom = twin_of(@source_zoom, @is_mirrored)
  }

  task follow_arabic {
    restart on @arabic_zoom, @is_mirrored

    @source_zoom = twin_of(@arabic_zoom, @is_mirrored)
  }

  // Both canvases are drawn at one scale, at which the larger screen fits.
  (some(source), some(arabic)) = (review.pair.source[root], review.loaded[root]) else return
  hugged = review.pair.arabic[root] else return
  (width, height) =
    (max(source.width, arabic.width), max(max(source.height, arabic.height), hugged.height))

  <div
    class="stage"
    class.stacked={width > height}
    style.--most-width={width}
    style.--most-height={height}
  >
    <Original pair={review.pair} zoom={edit @source_zoom} is_mirrored={edit @is_mirrored}/>
    <div class="axis"></div>
    <Arabic review={review} zoom={edit @arabic_zoom}/>
  </div>
}

// Both canvases show the same parts, which are on opposite sides unless the original is mirrored.
fn twin_of(zoom: Zoom, is_mirrored: Bool) -> Zoom {
  Zoom.new(scale: zoom.scale, x: if is_mirrored { zoom.x } else { 1.0 - zoom.x }, y: zoom.y)
}

view Original(pair: Pair, edit zoom: Zoom, edit is_mirrored: Bool) {
  live layout = if @is_mirrored { mirror(pair.tree, pair.source) } else { pair.source }
  live directions = if @is_mirrored {
    mirrored_directions(pair.tree)
  } else {
    pair.tree.directions(:source)
  }

  <section class="twin">
    <header>
      <h2>
        if @is_mirrored { "Expected mirror" } else { "Left to right" }
      </h2>
      <button class="small" aria-pressed={@is_mirrored} on.click={@is_mirrored = not @is_mirrored}>
        <Icon name={icons.flip_vertical_2}/>"Mirror"
      </button>
    </header>
    <Easel label="The left-to-right screen" zoom={edit @zoom}>
      <Canvas
        id="original"
        pair={pair}
        layout={@layout}
        directions={@directions}
        edition={:source}
        is_mirrored={@is_mirrored}
      >
        <KeptGroups tree={pair.tree} layout={@layout}/>
        <Selection tree={pair.tree} layout={@layout}/>
      </Canvas>
    </Easel>
  </section>
}

view Arabic(review: Review, edit zoom: Zoom) {
  var shows_before = false
  live directions = review.directions()
  live loaded_directions = review.pair.tree.directions(:arabic)

  task show_each_change {
    restart on review

    @shows_before = false
  }

  <section class="twin">
    <header>
      <h2>
        if @shows_before { "Arabic, as loaded" } else { "Arabic" }
      </h2>
      <button
        class="small"
        aria-pressed={@shows_before}
        disabled={review.loaded == review.pair.arabic and @loaded_directions == @directions}
        on.click={@shows_before = not @shows_before}
      >
        <Icon name={icons.eye}/>"Before"
      </button>
    </header>
    <Easel label="The Arabic screen" zoom={edit @zoom}>
      if @shows_before {
        <Canvas
          id="arabic"
          pair={review.pair}
          layout={review.loaded}
          directions={@loaded_directions}
          edition={:arabic}
          is_mirrored={true}
        >
          <Selection tree={review.pair.tree} layout={review.loaded}/>
        </Canvas>
      } else {
        <ArabicCanvas pair={review.pair} directions={@directions}/>
      }
    </Easel>
  </section>
}

view Easel(label: Str, edit zoom: Zoom, children: view()) {
  <div class="easel">
    <Zoomable label={label} zoom={edit @zoom} fills>
      <div class="mat" style.--zoom={@zoom.scale}>children()</div>
    </Zoomable>
  </div>
}
