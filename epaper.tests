import ./src/samples { a, b, c, page_with }
import ./tests/driving { drive_once, settle, two_dots, waveforms, white_panel }

test "a submitted picture reaches the panel, which is then left alone" {
  var (planner, panel) = two_dots()
  expect waveforms(settle(edit planner, edit panel)) == [:animation, :animation]

  calls = Panel.status.calls.size + Panel.temperature.calls.size
  drive_once(edit planner, edit panel)
  expect Panel.status.calls.size + Panel.temperature.calls.size == calls
}

test "a spoiled update is drawn again with a flash" {
  var (planner, panel) = two_dots()
  drive_once(edit planner, edit panel)
  panel.spoil(0)
  expect waveforms(settle(edit planner, edit panel)) == [:flash, :animation]
}

test "updates that weren't confirmed are drawn again with a flash" {
  var (planner, panel) = two_dots()
  Panel.start.answer_next(each(:failed, :timed_out, :canceled, :malformed))
  expect drive_once(edit planner, edit panel) fails :not_started
  expect waveforms(settle(edit planner, edit panel)) == [:flash, :flash]
}

test "when a start fails partway through a plan, just it and the unsent ones are flashed" {
  var (planner, panel) = white_panel()
  planner.submit(page_with([a, b, c]))
  expect drive_once(edit planner, edit panel, :loses_order_for(1)) fails :not_started
  expect panel.running() == [Update { slot: 0, area: a, waveform: :animation }]
  expect planner.running_area(1) == c

  sent = Panel.start.calls.size
  expect waveforms(settle(edit planner, edit panel)) == [:animation, :flash, :flash]
  expect Panel.start.calls[sent..].map(call => call.args.update.area) == [c, b]
}

test "nothing starts without a temperature" {
  var (planner, panel) = two_dots()
  Panel.temperature.answer_next(each(:failed, :timed_out))
  expect drive_once(edit planner, edit panel) fails :no_temperature
  expect panel.running() == []
  expect waveforms(settle(edit planner, edit panel)) == [:animation, :animation]
}

test "a new planner waits for an update that the one before it left running" {
  var (planner, panel) = two_dots()
  drive_once(edit planner, edit panel)
  panel.spoil(each(0, 1))

  planner = Planner(planner.wanted, 2)
  expect waveforms(settle(edit planner, edit panel)) == [:animation, :flash]
}

test "failures say what went wrong" {
  expect "{PanelError.not_started}" == "the panel didn't confirm an update"
  expect "{WrongSize { panel_width: 8, panel_height: 6 }}"
    == "the picture isn't 8 by 6, as the panel is"
  expect "{WrongByteCount { expected: 4, actual: 3 }}"
    == "the picture needs 4 bytes, but there are 3"
}
