// The twin canvases.
import icons { Icon }
import ../rules/frame { Frame }
import ../rules/mirror { mirror }
import ../rules/pair { Pair }
import ../rules/review { Review }
import ../rules/tree { Tree, root }
import ../workspace
import ./canvas { Canvas, pixel_under }
import ./marks
import ./overlays { Flags, KeptGroups, Selection, Targets }
import ./shapes { shapes_of }

pub view Stage(review: Review) {
  screen = review.pair.source[root] else return

  <div class="stage" class.stacked={screen.width > screen.height}>
    <Original pair={review.pair}/>
    <div class="axis"></div>
    <Arabic review={review}/>
  </div>
}

view Original(pair: Pair) {
  var is_mirrored = false
  live layout = if @is_mirrored { mirror(pair.tree, pair.source) } else { pair.source }

  screen = pair.source[root] else return

  <section class="twin">
    <header>
      <h2>
        if @is_mirrored { "Expected mirror" } else { "Left to right" }
      </h2>
      <button class="small" aria-pressed={@is_mirrored} on.click={@is_mirrored = not @is_mirrored}>
        <Icon name={icons.flip_vertical_2}/>"Mirror"
      </button>
    </header>
    <div class="easel">
      <Canvas
        id="original"
        class="fitted"
        aria-label="The left-to-right screen"
        screen={screen}
        shapes={shapes_of(pair, @layout, :source, @is_mirrored)}
        on.click={pick(pair.tree, @layout, pixel_under(event, screen))}
      >
        <KeptGroups tree={pair.tree} layout={@layout}/>
        <Selection tree={pair.tree} layout={@layout}/>
      </Canvas>
    </div>
  </section>
}

view Arabic(review: Review) {
  pair = review.pair
  screen = pair.arabic[root] else return

  <section class="twin">
    <header><h2>"Arabic"</h2></header>
    <div class="easel">
      <Canvas
        id="arabic"
        class="fitted"
        aria-label="The Arabic screen"
        screen={screen}
        shapes={shapes_of(pair, pair.arabic, :arabic, true)}
        on.click={pick(pair.tree, pair.arabic, pixel_under(event, screen))}
      >
        <KeptGroups tree={pair.tree} layout={pair.arabic}/>
        <Flags pair={pair} findings={workspace.findings}/>
        <Targets pair={pair}/>
        <Selection tree={pair.tree} layout={pair.arabic}/>
      </Canvas>
    </div>
  </section>
}

fn pick(tree: Tree, layout: [Frame?], pixel: (Int, Int)) {
  workspace.select(marks.part_at(tree, layout, pixel.0, pixel.1, workspace.selected))
}
