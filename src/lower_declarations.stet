// Types, records and declarations.
part of lower

type Type = record(Size) | number(Width, mark: Order?)

// A single byte has no order to get wrong, so it counts as being in host order.
table number_type(name: Str) -> Type? {
  "u8"     => :number(8, :host)
  "u16"    => :number(16, none)
  "u32"    => :number(32, none)
  "u64"    => :number(64, none)
  "be16"   => :number(16, :big)
  "be32"   => :number(32, :big)
  "be64"   => :number(64, :big)
  "le16"   => :number(16, :little)
  "le32"   => :number(32, :little)
  "le64"   => :number(64, :little)
  "host16" => :number(16, :host)
  "host32" => :number(32, :host)
  "host64" => :number(64, :host)
  else     => none
}

fn Lowering.find_type(self, name: Span) -> Type? {
  number_type(spelling(@text, name)) else @types.get(spelling(@text, name))
}

fn Lowering.type_named(self, name: Span) -> Type {
  @find_type(name) else fail @error(name, "isn't a type")
}

fn Lowering.declare_records(edit self, records: [syntax.Record]) {
  for index, record in records {
    if @find_type(record.name) is not none { fail @error(record.name, "is already declared") }
    @types[spelling(@text, record.name)] = :record(index)
  }

  for index, record in records {
    @inplace_fields.push([])
    for field in record.fields {
      key = (index, spelling(@text, field.name))
      if @fields.has(key) { fail @error(field.name, "is already declared") }
      slot = @declare(field, is_place: true, kind: :field(record.name))
      :place(place, width) =
        slot else fail @error(field.type_name, "is a record, but a field is a number")
      @fields[key] = slot
      if field.modifier == :inplace {
        @inplace_fields[index].push(Field { name: field.name, place, width })
        @graph.field_names[place] = field.name
      }
    }
  }
}

// A marked number is always a place. `is_place` says whether an unmarked one is too.
fn Lowering.declare(
  edit self,
  declaration: Declaration,
  is_place: Bool,
  kind: LabelKind = :variable,
) -> Slot {
  declared = @type_named(declaration.type_name)
  if declaration.modifier is some(modifier) and not suits(modifier, declared) {
    fail modifier.misplaced(declaration.type_name)
  }

  match declared {
    :record(index) => :record(index)
    :number(width, mark) => {
      is_plain = mark is none and not is_place
      node = if is_plain {
        @graph.add_value()
      } else {
        @graph.add_place(mark, declaration.span(), width)
      }

      @graph.labels.push(Label { node, name: declaration.name, width, kind })
      if is_plain { :plain(node, width) } else { :place(node, width) }
    }
  }
}

fn suits(modifier: syntax.Modifier, declared: Type) -> Bool {
  match modifier {
    :inplace => declared is :number(width, some(_)) and width > 8
    :any => declared is :record(_)
  }
}

// If a record is ever passed twice, the input would be refused with an `inplace` field in it.
fn Lowering.find_fixed_fields(edit self, records: [syntax.Record]) {
  for index, record in records {
    if @passed_twice.has(index) { continue }
    for field in record.fields {
      if field.modifier is not none or not suits(:inplace, @type_named(field.type_name)) {
        continue
      }

      :place(place, _) =
        @fields[(index, spelling(@text, field.name))] else panic("a field is a place")
      @hints.fixed_fields[place] = field.type_name
    }
  }
}
