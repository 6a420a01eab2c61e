// What's typed into a form, and how it's checked and entered in the worksheet.
import ./amounts { ProtectedRate, Usd, dollars, mills }
import ./names { Name }
import ./worksheet { Area, District, Home, Worksheet, with_row }

// A position is the row that's being changed, or none for a new one.
pub type Subject = district(Size?) | area(Size?) | home(Size?) | limits | protection(district: Size)

// A home's form also has a choice of area.
pub data Form {
  subject: Subject,
  fields: List<Text>,
  area: Size = 0,
  problem: Text = "",
  // Ctrl-U has been pressed, and its field has yet to be emptied.
  is_clearing: Bool = false,
}

pub data BadField { field: Size, message: Text }

// Starts with what the worksheet has. `area` is where a new home goes unless she picks another.
pub fn Form.new(sheet: Worksheet, subject: Subject, area: Size) -> Form {
  match subject {
    :district(some(at)) => Form {
      subject,
      fields: filled(sheet.districts[at].name, sheet.districts[at].request),
    }
    :area(some(at)) => Form { subject, fields: filled(sheet.areas[at].name, sheet.areas[at].value) }
    :home(some(at)) => {
      home = sheet.homes[at]
      Form { subject, fields: filled(home.name, home.value), area: home.area }
    }
    :district(none) | :area(none) | :home(none) => Form { subject, fields: ["", ""], area }
    :limits => {
      cap = sheet.cap.map(cap => mills(cap.units, sheet.unit)) else ""
      Form { subject, fields: [cap, mills(sheet.unit.units, sheet.unit)] }
    }
    :protection(at) => Form {
      subject,
      fields: [sheet.districts[at].protected_rate_text(sheet.unit)],
    }
  }
}

fn filled(name: Name, amount: Usd) -> List<Text> { [name.text, dollars(amount.units)] }

// Returns the worksheet with the form entered in it.
pub fn Form.entered_in(self, take sheet: Worksheet) -> Worksheet {
  // What was typed goes in the row that the form is about.
  claim if succeeds {
    match @subject {
      :district(some(at)) => identical(
        result.districts,
        with_row(old sheet.districts, at, District {
          ..(old sheet.districts)[at],
          name: @name(),
          request: @amount(),
        }),
      )
      :district(none) => identical(
        result.districts,
        old sheet.districts + [District { name: @name(), request: @amount() }],
      )
      :area(at) =>
        result.areas == with_row(old sheet.areas, at, Area { name: @name(), value: @amount() })
      :home(at) => result.homes
        == with_row(old sheet.homes, at, Home { name: @name(), value: @amount(), area: @area })
      :limits => result.cap == @cap() and result.unit == amounts.read_unit(@fields[1])
      :protection(at) => identical(result.districts, with_row(old sheet.districts, at, District {
        ..(old sheet.districts)[at],
        protected_rate: @protected_rate(),
      }))
    }
  }

  // Nothing else changes.
  claim if succeeds {
    (@subject is :district(_) | :protection(_) or identical(result.districts, old sheet.districts))
      and (@subject is :area(_) or result.areas == old sheet.areas)
      and (@subject is :home(_) or result.homes == old sheet.homes)
      and (@subject is :limits or (result.cap == old sheet.cap and result.unit == old sheet.unit))
  }

  var changed = sheet
  match @subject {
    :district(at) => changed.put_district(at, @name(), @amount())
    :area(at) => changed.put_area(at, Area { name: @name(), value: @amount() })
    :home(at) => changed.put_home(at, Home { name: @name(), value: @amount(), area: @area })
    :limits => {
      changed.cap = @cap()
      changed.unit = amounts.read_unit(@fields[1]) else fail BadField {
        field: 1,
        message: "Enter a unit from 0.000001 to 1000, such as 0.001.",
      }
    }
    :protection(at) => changed.protect(at, @protected_rate())
  }

  changed
}

fn Form.name(self) -> Name {
  Name.read(names.tidy(@fields[0]))
    else fail BadField { field: 0, message: "Enter a name, with no control characters." }
}

fn Form.amount(self) -> Usd {
  amounts.read_usd(@fields[1]) else fail BadField {
    field: 1,
    message: "Enter dollars from 0 to 999,999,999,999.99, such as 1,250,000.",
  }
}

fn Form.cap(self) -> amounts.Cap? {
  if @fields[0].is_blank() { return none }
  some(amounts.read_cap(@fields[0]) else fail BadField {
    field: 0,
    message: "Enter a cap from 0 to 1000 with at most six places, or leave it blank.",
  })
}

fn Form.protected_rate(self) -> ProtectedRate {
  if @fields[0].is_blank() { return 0 }
  amounts.read_protected_rate(@fields[0]) else fail BadField {
    field: 0,
    message: "Enter a rate from 0 to 1000 with at most six places, or leave it blank.",
  }
}
