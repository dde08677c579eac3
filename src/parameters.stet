// What a field measures, and which of those the user asks for.

// The numbers are those of GRIB's code tables 0.0, 4.1 and 4.2.
pub data Parameter { discipline: u8, category: u8, number: u8 }

pub data Parameters { listed: Set<Parameter> }

// With no list, every field is taken. One that names no parameter can't be ruled out.
pub fn is_left_out(parameter: Parameter?, only: Parameters?) -> Bool {
  only is some(list) and parameter is some(named) and not list.listed.has(named)
}

Parameters is Shown {
  fn text(self) -> Text {
    @listed.map(each => "{each.discipline}.{each.category}.{each.number}").join(",")
  }
}

pub Parameters is FromText {
  misfit = "must list DISCIPLINE.CATEGORY.NUMBER, each from 0 to 255, such as 0.1.8,2.0.25"

  fn read(text: Str) -> Parameters? {
    var listed = Set<Parameter>()
    for entry in text.split(',') {
      [some(discipline), some(category), some(number)] =
        entry.split('.').map(digits => parse_octet(digits)) else return none
      listed.add(Parameter { discipline, category, number })
    }

    Parameters { listed }
  }
}

fn parse_octet(digits: Str) -> u8? { u8.of(try digits.parse_digits(10)) }
