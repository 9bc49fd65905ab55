// Why a scene brings each waiting change closer, whatever lists it gives.

part of proved

fn play(edit updater: Updater, edit display: Display, scene: Scene, _least: Size) {
  spec panel = old updater.panel
  spec canvas = scene.frame.canvas
  proved require is_in_step(updater, display) and canvas.panel == panel
  proved require panel.window_cost < _least <= scene.frame.allowance
  claim succeeds and is_in_step(updater, display) and updater.panel == panel
  claim every at in 0..panel.size() {
    updater.belief(at) == canvas.bytes[at]
      or (scene.frame.resends or (old updater).belief(at) != canvas.bytes[at])
        and 1
          <= updater.ticks_left_with_any_areas(at, _least)
          < (old updater).ticks_left_with_any_areas(at, _least)
  }

  claim never panics except [Display.receive]

  for list in scene.lists {
    invariant updater.panel == panel and every at in 0..panel.size() {
      updater.belief(at) == (old updater).belief(at)
        and updater.ticks_left_with_any_areas(at, _least)
          <= (old updater).ticks_left_with_any_areas(at, _least)
    }

    spec unmarked = updater
    updater.mark_urgent_with_rests(list) catch _ {}
    prove every at in 0..panel.size() {
      updater.ticks_left_with_any_areas(at, _least)
        <= unmarked.ticks_left_with_any_areas(at, _least)
    } by {
      relisting_adds_no_wait(unmarked, updater, at, _least)
    }
  }

  spec marked = updater
  if scene.frame.resends { updater.resend_all() }
  spec before = updater
  _ = send(edit updater, edit display, scene.frame.canvas, scene.frame.allowance)
  prove every at in 0..panel.size() {
    updater.belief(at) == canvas.bytes[at]
      or 1
        <= updater.ticks_left_with_any_areas(at, _least)
        < marked.ticks_left_with_any_areas(at, _least)
  } by {
    if scene.frame.resends {
      resending_adds_no_wait_with_any_areas(marked, before, at, _least)
    }

    tick_counts_down_with_any_areas(
      before,
      updater,
      before.job(canvas, scene.frame.allowance),
      at,
      _least,
    )
  }
}
