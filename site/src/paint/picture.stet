// Puts the whole picture together, from the back to the front.
import ../rules/board { Board }
import ../rules/climb { Climb }
import ../rules/lights { Choice }
import ../rules/pose { Limb, Pose }
import ../rules/spools { Spool }
import ../rules/wall { Wall }
import ../scene/camera { Frame, bench_y }
import ../scene/figure { Figure }
import ../scene/point { center_of }
import ../scene/scene { Scene }
import ./air { paint_confetti, paint_dust, paint_gloom }
import ./bench { paint_bench }
import ./brush { Brush }
import ./furniture { paint_prop }
import ./ghost { paint_ghost }
import ./pegs { paint_choice, paint_letter, paint_peg_shadows, paint_pegs, paint_held }
import ./puppet { Mood, color_of, paint_grip, paint_puppet }
import ./room { paint_room }
import ./thread { paint_hanging, paint_rays, paint_worn }

const confetti_seconds = 5.0

// The puppet fades to this while there's a draft.
const receded_opacity = 0.16

// What the picture tells the player about the draft.
pub data Cues {
  choices: List<Choice>,
  glowing: List<Spool>,
  previewed: List<Spool>,
  is_worried: Bool,
}

pub fn paint_picture(
  brush: Brush,
  frame: Frame,
  wall: Wall,
  climb: Climb,
  scene: Scene,
  cues: Cues,
) {
  figure = scene.performer.figure()
  paint_workshop(brush, frame, wall, scene)
  paint_peg_shadows(brush, frame, wall.board)
  paint_pegs(brush, frame, wall.board)
  brush.faded(1.0 - (1.0 - receded_opacity) * scene.ghost_opacity, () => {
    for cord in scene.cords { brush.line(cord.points(), 2.4, "#efe6cf") }
    paint_puppet(brush, figure, scene.head, mood_of(climb, scene, cues))
    paint_spools_on(brush, figure, climb.pose(), scene.worn, wall.board)
  })

  // While the ghost is out, it and the puppet both go behind the letters.
  if scene.ghost_opacity > 0.01 {
    brush.faded(scene.ghost_opacity, () => {
      paint_ghost(brush, scene.ghost, scene.ghost_head, cues.is_worried)
      paint_spools_on(brush, scene.ghost, climb.ghost, scene.worn + cues.previewed, wall.board)
    })

    brush.faded(2.0 * scene.ghost_opacity, () => paint_pegs(brush, frame, wall.board))
  }

  for spool in cues.glowing { paint_rays(brush, wall.board, spool, scene.seconds) }
  for spool in wall.spools.filter(it => not scene.worn.has(it)) {
    paint_hanging(brush, wall.board, spool, cues.previewed.has(spool))
  }

  brush.faded(1.0 - 2.0 * scene.ghost_opacity, () => paint_grips(brush, figure, wall.board))

  // The pegs that matter for the next letter go over everything, so that no limb hides them.
  if not climb.draft.is_empty() { paint_ghost_holds(brush, climb) }
  for choice in cues.choices {
    paint_choice(brush, choice, color_of(climb.ghost.next), scene.seconds)
  }

  if climb.is_finished() and 0.0 < scene.seconds_home < confetti_seconds {
    letters = climb.words().join("")
    opacity = confetti_seconds - scene.seconds_home
    brush.faded(opacity, () => paint_confetti(brush, figure.chest(), letters, scene.seconds_home))
  }
}

fn paint_workshop(brush: Brush, frame: Frame, wall: Wall, scene: Scene) {
  bench = bench_y(wall.board)
  paint_room(brush, frame, bench)
  paint_gloom(brush, frame)
  paint_dust(brush, frame, scene.seconds)
  for prop in wall.props {
    if frame.is_near(center_of(prop.center).y, 260.0) { paint_prop(brush, prop, scene.seconds) }
  }

  if frame.is_near(bench, 1000.0) { paint_bench(brush, bench, scene.waking, scene.seconds) }
}

fn mood_of(climb: Climb, scene: Scene, cues: Cues) -> Mood {
  if climb.is_finished() { return :joyful }
  if cues.is_worried { return :worried }
  if scene.seconds.floor_mod(4.0) > 3.85 { :blinking } else { :hopeful }
}

fn paint_grips(brush: Brush, figure: Figure, board: Board) {
  for limb in Limb.all {
    paint_grip(brush, figure, limb)
    for spot, letter in board.pegs {
      peg = center_of(spot)
      if (peg - figure.end(limb)).length() < 8.0 { paint_letter(brush, peg, letter) }
    }
  }
}

// Their places are picked for the `pose` that the figure is on its way to, so that they don't jump.
fn paint_spools_on(brush: Brush, figure: Figure, pose: Pose, spools: [Spool], board: Board) {
  for limb in spools.map(spool => spool.limb) {
    paint_worn(brush, figure, limb, Figure.of(pose).spool_share(limb, board))
  }
}

fn paint_ghost_holds(brush: Brush, climb: Climb) {
  for limb in Limb.all {
    spot = climb.ghost.holds.spot(limb)
    if climb.board.pegs.get(spot) is some(letter) {
      paint_held(brush, center_of(spot), letter, color_of(limb))
    }
  }
}
