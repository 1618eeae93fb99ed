import ./stroke { Coordinate }

fn spot(x: Coordinate, y: Coordinate = 0) -> Spot { Spot { x, y } }

test "a pointer draws once it's a twentieth of the board from where it landed, in any direction" {
  (short, far) = each((spot(4_999), spot(5_000)), (spot(-3_000, 3_999), spot(-3_000, 4_000)))
  var pointers = Pointers()
  pointers.land(1, spot(0))
  pointers.move(1, [short, spot(0), short])
  expect pointers.drawer is none

  // It may already be back by the end of the moves that come packed together.
  pointers.move(1, [far, spot(0)])
  expect pointers.drawer == 1
  expect pointers.lift(1) == some([spot(0), short, spot(0), short, far, spot(0)])
}

type Finger = Int where 0 <= it < 3
type Place = Int where 0 <= it <= 3
type Event = touch(Finger, Place) | lift(Finger) | escape

// A plain model of one finger, written from the rule's words.
type Role = away | waiting | drawing | ignored

test "however three fingers land, move and lift together, only the first to slide draws" (
  events: List<Event>,
) {
  var pointers = Pointers(), roles = [Role.away; 3], trails = List.filled(3, List<Spot>())
  for event in events {
    match event {
      :touch(finger, place) => {
        at = spot(place * 2_500)
        if roles[finger] == :away {
          pointers.land(finger, at)
          roles[finger] = if roles.has(:drawing) { :ignored } else { :waiting }
          trails[finger] = [at]
          continue
        }

        pointers.move(finger, [at])
        trails[finger].push(at)
        if roles[finger] == :waiting and (at.x - trails[finger][0].x).abs() >= 5_000 {
          for edit role in roles {
            if role == :waiting { role = :ignored }
          }

          roles[finger] = :drawing
        }
      }
      :lift(finger) => {
        is_lone_tap = roles[finger] == :waiting and roles.count(role => role != :away) == 1
        is_judged = roles[finger] == :drawing or is_lone_tap
        expect pointers.lift(finger) == if is_judged { some(trails[finger]) } else { none }
        roles[finger] = :away
      }
      :escape => {
        pointers.ignore_all()
        for edit role in roles {
          if role != :away { role = :ignored }
        }
      }
    }

    expect pointers.drawer == roles.find(:drawing)
  }
}
