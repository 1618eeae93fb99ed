// A square canvas that's painted again whenever its picture changes.
import browser
import ../paint/bread { Loaf }
import ../paint/griddle { Portrait, paint_griddle, paint_portrait, paint_thumbnail }
import ../paint/scene { Scene, paint_scene }
import ../paint/wood { paint_wood, side }

pub type Picture = wood | scene(Scene) | griddle(Loaf) | thumbnail(Loaf) | portrait(Portrait)

// `pixels` should be about twice the width that it's shown at, to be sharp on any screen.
pub view Painting(picture: Picture, pixels: Int, ...canvas) {
  var surface: HTMLCanvasElement? = none

  task repaint {
    restart on picture, @surface

    pen = @surface?.get_context("2d") else return
    pen.reset()
    pen.scale(F64(pixels) / side, F64(pixels) / side)
    match picture {
      :wood => paint_wood(pen)
      :scene(scene) => paint_scene(pen, scene)
      :griddle(loaf) => paint_griddle(pen, loaf)
      :thumbnail(loaf) => paint_thumbnail(pen, loaf)
      :portrait(portrait) => paint_portrait(pen, portrait)
    }
  }

  <canvas width={pixels} height={pixels} on.mount={@surface = element} ...></canvas>
}
