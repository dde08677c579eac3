// Why a file can't be aligned. Each case has the details, in words for the user.
pub type Refusal = damaged(Text) | unsupported(Text) | not_global | needs_interpolation(Text)

Refusal is Shown {
  fn text(self) -> Text {
    match self {
      :damaged(details) => "it isn't valid GRIB2: {details}"
      :unsupported(feature) => "{feature} isn't supported"
      :not_global => "its columns don't go evenly round the world"
      :needs_interpolation(details) => "it would need interpolation, since {details}"
    }
  }
}
