// What's true of every device of one model: its parts, how they're assembled and how they come out.

// A part's position in its model's list of parts.
pub type PartId = Size

pub data Part {
  name: Text,
  // The assemblies that hold this part, outermost first.
  assemblies: List<PartId> = [],
  // Parts that fit the same group are interchangeable, in any model.
  fits: Text? = none,
  // Screws, adhesive and the like, which nobody minds losing.
  is_consumable: Bool = false,
  // Where the part sits in the device. It's empty if the description doesn't say.
  areas: List<Text> = [],
  // The parts that have to be out of the way before this one comes out.
  after: List<PartId> = [],
  // The parts that taking this one out destroys, if they're still attached.
  destroys: List<PartId> = [],
}

// A region of the device that water or a blow can reach.
pub data Area { name: Text, next_to: List<Text> = [] }

pub data Model { name: Text, areas: List<Area>, parts: List<Part> }
  where every part in parts {
    (every id in part.assemblies { id < parts.size })
      and (every id in part.after { id < parts.size })
      and (every id in part.destroys { id < parts.size })
  }

pub fn Model.ids(self) -> List<PartId> { List.filled_by(@parts.size, id => id) }

pub fn Model.find_part(self, name: Str) -> PartId? { @parts.find_where(part => part.name == name) }

// Each part has a name of its own, and is listed below its assemblies, as in any description.
pub fn Model.is_well_formed(self) -> Bool {
  every id, part in @parts {
    @find_part(part.name) == id and part.assemblies.all(outer => outer < id)
  }
}

pub fn Model.has_area(self, name: Str) -> Bool { @areas.any(area => area.name == name) }

// It's enough for either area to name the other.
pub fn Model.are_neighbors(self, a: Str, b: Str) -> Bool {
  @areas.any(area => {
    (area.name == a and area.next_to.has(b)) or (area.name == b and area.next_to.has(a))
  })
}

// Says whether a whole device has `id` inside `assembly`, at any depth. A part also holds itself.
pub fn Model.holds(self, assembly: PartId, id: PartId) -> Bool {
  id == assembly or @parts[id].assemblies.has(assembly)
}

// Parts are interchangeable if their kinds are equal. A part that names no group only fits its own
// place in its own model.
pub type Kind = group(Text) | own(model: Text, part: Text)

pub fn Model.kind(self, id: PartId) -> Kind {
  if @parts[id].fits is some(group) { :group(group) } else { :own(@name, @parts[id].name) }
}

// A consumable isn't worth offering, so it supplies nothing.
pub fn Model.supplies(self, id: PartId, kind: Kind) -> Bool {
  part = @parts.get(id) else return false
  not part.is_consumable and match kind {
    :group(group) => part.fits == group
    :own(model, name) => part.fits is none and @name == model and part.name == name
  }
}

pub fn Model.parts_of_kind(self, kind: Kind) -> List<PartId> {
  @ids().filter(id => @supplies(id, kind))
}

// Lists these parts for a message.
pub fn Model.names_of(self, ids: [PartId]) -> Text { ids.map(id => @parts[id].name).join(", ") }
