// Opening a form, and acting on what was typed in it.
part of app

pub fn App.ask_for_place(edit self) { @form = Form.for_place(@camera.cursor) }

pub fn App.ask_for_figures(edit self) {
  handle = @needs_selection() else return
  @form = Form.for_thing(@plan.junction, handle.thing)
}

pub fn App.ask_for_stage_time(edit self) {
  @form = Form.for_stage(@plan.junction, @stage_cell.column)
}

pub fn App.ask_for_set_length(edit self) { @form = Form.for_cycle(@plan.junction) }

// A form that's refused stays open, and says why.
pub fn App.submit_form(edit self) {
  filled = @form.take() else return
  @apply_form(filled) catch e {
    problem = match e {
      Invalid(invalid) => invalid.message()
      Fault(fault) => fault.message()
    }

    @form = Form { ..filled, problem }
  }
}

fn App.apply_form(edit self, filled: Form) {
  var drawn = @plan.junction
  news: Text = match filled.subject {
    :place => return @move_cursor_to(filled.place())
    :thing(thing) => {
      drawn = filled.applied(drawn, thing)
      "Changed {things.name(@plan.junction, thing)}."
    }
    :stage(stage) => {
      drawn.stages[stage].seconds = filled.stage_time()
      verb = if stage == 0 and drawn.has_set_length() { "lasts at least" } else { "lasts" }
      "Stage {stage + 1} {verb} {drawn.stages[stage].seconds} s."
    }
    :cycle => {
      drawn.set_length = filled.set_length()
      if drawn.has_set_length() {
        "Set the length to {drawn.set_length} s."
      } else {
        "No length is set."
      }
    }
  }

  @commit(Frozen.of(Plan.of(drawn)), news)
}
