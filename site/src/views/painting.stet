// A square canvas that's painted again whenever its picture changes.
import browser
import ../paint/bread { Loaf }
import ../paint/griddle {
  Portrait, paint_griddle, paint_guide_on_griddle, paint_portrait, paint_thumbnail,
}
import ../paint/marks { Pen }
import ../paint/scene { Scene, paint_guide_on_board, paint_scene }
import ../paint/wood { paint_wood, side }
import ../rules/fit { Circle }
import ../rules/point { Point }

pub type Picture =
  | wood
  | scene(Scene)
  | guide(rim: List<Point>, circle: Circle)
  | griddle(Loaf)
  | thumbnail(Loaf)
  | portrait(Portrait)
  | small_guide(rim: List<Point>)

fn paint(pen: Pen, picture: Picture) {
  match picture {
    :wood => paint_wood(pen)
    :scene(scene) => paint_scene(pen, scene)
    :guide(rim, circle) => paint_guide_on_board(pen, rim, circle)
    :griddle(loaf) => paint_griddle(pen, loaf)
    :thumbnail(loaf) => paint_thumbnail(pen, loaf)
    :portrait(portrait) => paint_portrait(pen, portrait)
    :small_guide(rim) => paint_guide_on_griddle(pen, rim)
  }
}

// `pixels` should be about twice the width that it's shown at, to be sharp on any screen.
pub view Painting(picture: Picture, pixels: Int, ...canvas) {
  var surface: HTMLCanvasElement? = none

  task repaint {
    restart on picture, @surface

    pen = @surface?.get_context("2d") else return
    pen.clear_rect(0, 0, pixels, pixels)
    pen.save()
    pen.scale(F64(pixels) / side, F64(pixels) / side)
    paint(pen, picture)
    pen.restore()
  }

  <canvas width={pixels} height={pixels} on.mount={@surface = element} ...></canvas>
}
