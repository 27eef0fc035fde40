// A window is one minute from one sensor. The caller chooses how both are numbered.
pub data WindowId { sensor: u32, minute: u32 }

pub WindowId is Shown {
  fn text(self) -> Text { "minute {@minute} of sensor {@sensor}" }
}
