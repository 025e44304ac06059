// The picture: one canvas for the scenery, and one over it that's repainted in every frame.
import browser
import ./advice
import ./camera { Camera }
import ./paint/brush
import ./paint/scene { Painter }
import ./paint/scenery
import ./plane { Vector, xy }
import ./play

fn show_scenery(canvas: HTMLCanvasElement, seed: Int) {
  pen = canvas.get_context("2d") else return
  ResizeObserver(_ => scenery.paint(pen, brush.fit(canvas), seed)).observe(canvas)
}

live hovered_grip = if play.hover is some(point) { play.harvest.grip_near(point) } else { none }

fn animate(canvas: HTMLCanvasElement) {
  painter = Painter(canvas.get_context("2d") else return)
  var last_frame = await Window.next_frame()
  loop {
    painter.paint(brush.fit(canvas), play.harvest, play.litter.leaves, @hovered_grip else play.grip)
    now = await Window.next_frame()

    // A hidden tab gets no frames, so a long gap counts as a short one.
    play.advance(min(now - last_frame, 100.0) / 1000.0)
    last_frame = now
  }
}

fn point_of(event: PointerEvent) -> Vector {
  Camera { width: event.width, height: event.height }.to_point(xy(event.x, event.y))
}

pub view Stage() {
  live seed = play.harvest.tree.seed

  <div class="stage">
    <canvas key={@seed} aria-hidden="true" on.mount={show_scenery(element, @seed)}></canvas>
    <canvas
      id="tree"
      role="img"
      aria-label="The apple tree"
      class.in-reach={@hovered_grip is not none}
      class.held={play.is_dragging}
      on.mount={await animate(element)}
      on.pointerdown={if event.button == 0 { play.press(event.id, point_of(event)) }}
      on.pointermove={play.move(event.id, point_of(event))}
      on.pointerup={play.release(event.id)}
      on.pointercancel={play.release(event.id)}
      on.pointerleave={play.leave()}
    ></canvas>
  </div>
  <Caption/>
}

// Each piece of advice stays for long enough to be read, even if the tree has moved on. But
// none outlasts its tree or its order, or points the wrong way to that.
view Caption() {
  var words = advice.about(play.harvest)
  live premise = advice.premise(play.harvest)

  task refresh {
    restart on play.is_dragging, play.is_steady, play.harvest.tree.seed, @premise

    loop {
      @words = advice.about(play.harvest)
      await sleep(1.2s)
      while @words == advice.about(play.harvest) { await sleep(200ms) }
    }
  }

  <p class="caption" role="status">{@words}</p>
}
