import ./angles { Latitude }

// Why a file can't be used. A case's text has the details, in words for the user.
pub type Refusal =
  | damaged(Text)
  | unsupported(Text)
  | not_global
  | needs_interpolation(Text)
  | edge_conflict(Latitude)
  | wrong_orientation(Text)
  | outside_region
  | not_a_mask(Text)

Refusal is Shown {
  fn text(self) -> Text {
    match self {
      :damaged(details) => "it isn't valid GRIB2: {details}"
      :unsupported(feature) => "{feature} isn't supported"
      :not_global => "as described, its columns don't go evenly round the world"
      :needs_interpolation(details) => "it would need interpolation, since {details}"
      :edge_conflict(latitude) =>
        "the copies of its edge column differ at {angles.latitude_text(latitude)}"
      :wrong_orientation(details) => "its coastlines contradict its description. {details}"
      :outside_region => "it has no point in the region"
      :not_a_mask(details) => "it isn't a land mask, since {details}"
    }
  }
}

pub fn damaged_values() -> Refusal { :damaged("its compressed values are damaged") }
