import ./notebook

pub table Screen | label: Str {
  setup          | "Set up"
  sample         | "Sample"
  mix            | "Mix"
}

pub var screen = where_work_stopped()

fn where_work_stopped() -> Screen {
  storm = notebook.notes.storm
  if storm.has_ended {
    :mix
  } else if storm.readings.is_empty() and notebook.practice is none {
    :setup
  } else {
    :sample
  }
}

pub fn go_to(next: Screen) {
  @screen = next
  Window.scroll_to("top")
}
