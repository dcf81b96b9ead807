// The canvas, and the controls that lie over it.
import browser
import ./attention
import ./cells { Cells }
import ./paint/motion { Motion }
import ./paint/picture { Picture }
import ./paint/scene { Scene }
import ./paint/shapes
import ./play
import ./show

live shown = Scene {
  game: play.game,
  screens: play.screens,
  takings: play.tonight,
  tape: attention.tape,
  shows_cable: attention.pane == :cable and not show.is_on,
}

fn animate(canvas: HTMLCanvasElement) {
  pen = canvas.get_context("2d") else return
  var picture = Picture.new() else return
  loop {
    now = await Window.next_frame()
    density = min(window.device_pixel_ratio, 2.0)
    shapes.resize(canvas, F64(canvas.client_width) * density, F64(canvas.client_height) * density)
    scene.paint(pen, edit picture, @shown, Motion(now / 1000.0, show.progress()))
  }
}

pub view Stage() {
  <div class="stage">
    <canvas
      id="roadside"
      role="img"
      aria-label="A wall of televisions beside a desert highway"
      on.mount={await animate(element)}
    ></canvas>
    <Cells/>
  </div>
}
