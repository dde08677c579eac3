// Why a file can't be aligned. Each case has the details, in words for the user.
pub type Refusal = damaged(Text) | unsupported(Text)

Refusal is Shown {
  fn text(self) -> Text {
    match self {
      :damaged(details) => "it isn't valid GRIB2: {details}"
      :unsupported(feature) => "{feature} isn't supported"
    }
  }
}
