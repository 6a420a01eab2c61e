// What's typed into a form, and how it's checked and entered in the worksheet.
import ./amounts { ProtectedRate, Usd, dollars, mills }
import ./names { Name }
import ./worksheet { Area, District, Home, Worksheet, with_row }

// A position is the row that's being changed, or none for a new one.
pub type Subject = district(Size?) | area(Size?) | home(Size?) | limits | protection(district: Size)

// The amount is a district's request, or the taxable value of an area or a home.
pub type Field = name | amount | cap | unit | protected_rate

// A home's form also has a choice of area.
pub data Form {
  subject: Subject,
  // What's typed in each of this form's fields, in the order that they're shown.
  fields: Map<Field, Text>,
  area: Size,
  problem: Text = "",
}

pub data BadField { field: Field, message: Text }

// Starts with what the worksheet has. A new home goes in `default_area` unless she picks another.
pub fn Form.new(sheet: Worksheet, subject: Subject, default_area: Size) -> Form {
  area = if subject is :home(some(at)) { sheet.homes[at].area } else { default_area }
  Form { subject, fields: Map.of_pairs(starting_fields(sheet, subject)), area }
}

fn starting_fields(sheet: Worksheet, subject: Subject) -> List<(Field, Text)> {
  match subject {
    :district(some(at)) => filled(sheet.districts[at].name, sheet.districts[at].request)
    :area(some(at)) => filled(sheet.areas[at].name, sheet.areas[at].value)
    :home(some(at)) => filled(sheet.homes[at].name, sheet.homes[at].value)
    :district(none) | :area(none) | :home(none) => [(:name, ""), (:amount, "")]
    :limits => [
      (:cap, sheet.cap.map(cap => mills(cap.units, sheet.unit)) else ""),
      (:unit, mills(sheet.unit.units, sheet.unit)),
    ]
    :protection(at) => [(:protected_rate, sheet.districts[at].protected_rate_text(sheet.unit))]
  }
}

fn filled(name: Name, amount: Usd) -> List<(Field, Text)> {
  [(:name, name.text), (:amount, dollars(amount.units))]
}

// Returns the worksheet with the form entered in it.
pub fn Form.entered_in(self, take sheet: Worksheet) -> Worksheet {
  // What was typed goes in the row that the form is about.
  claim if succeeds {
    match @subject {
      :district(some(at)) => identical(
        result.districts,
        with_row(old sheet.districts, at, District {
          ..(old sheet.districts)[at],
          name: @name(),
          request: @amount(),
        }),
      )
      :district(none) => identical(
        result.districts,
        old sheet.districts + [District { name: @name(), request: @amount() }],
      )
      :area(at) =>
        result.areas == with_row(old sheet.areas, at, Area { name: @name(), value: @amount() })
      :home(at) => result.homes
        == with_row(old sheet.homes, at, Home { name: @name(), value: @amount(), area: @area })
      :limits => result.cap == @cap() and result.unit == amounts.read_unit(@fields[:unit])
      :protection(at) => identical(result.districts, with_row(old sheet.districts, at, District {
        ..(old sheet.districts)[at],
        protected_rate: @protected_rate(),
      }))
    }
  }

  // Nothing else changes.
  claim if succeeds {
    (@subject is :district(_) | :protection(_) or identical(result.districts, old sheet.districts))
      and (@subject is :area(_) or result.areas == old sheet.areas)
      and (@subject is :home(_) or result.homes == old sheet.homes)
      and (@subject is :limits or (result.cap == old sheet.cap and result.unit == old sheet.unit))
  }

  var changed = sheet
  match @subject {
    :district(at) => changed.put_district(at, @name(), @amount())
    :area(at) => changed.put_area(at, Area { name: @name(), value: @amount() })
    :home(at) => changed.put_home(at, Home { name: @name(), value: @amount(), area: @area })
    :limits => {
      changed.cap = @cap()
      changed.unit = amounts.read_unit(@fields[:unit]) else fail BadField {
        field: :unit,
        message: "Enter a unit from 0.000001 to 1000, such as 0.001.",
      }
    }
    :protection(at) => changed.protect(at, @protected_rate())
  }

  changed
}

fn Form.name(self) -> Name {
  Name.read(names.tidy(@fields[:name]))
    else fail BadField { field: :name, message: "Enter a name, with no control characters." }
}

fn Form.amount(self) -> Usd {
  amounts.read_usd(@fields[:amount]) else fail BadField {
    field: :amount,
    message: "Enter dollars from 0 to 999,999,999,999.99, such as 1,250,000.",
  }
}

fn Form.cap(self) -> amounts.Cap? {
  if @fields[:cap].is_blank() { return none }
  some(amounts.read_cap(@fields[:cap]) else fail BadField {
    field: :cap,
    message: "Enter a cap from 0 to 1000 with at most six places, or leave it blank.",
  })
}

fn Form.protected_rate(self) -> ProtectedRate {
  if @fields[:protected_rate].is_blank() { return 0 }
  amounts.read_protected_rate(@fields[:protected_rate]) else fail BadField {
    field: :protected_rate,
    message: "Enter a rate from 0 to 1000 with at most six places, or leave it blank.",
  }
}
