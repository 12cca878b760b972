// All that the shop has on record, and the changes that can be made to it.
import ./model { Model }
import ./refusal { refusal }

pub data Shop { models: List<Model> = [] }

pub fn Shop.add_model(edit self, take model: Model) {
  if @models.any(known => known.name == model.name) {
    fail refusal("there's already a model {model.name}")
  }

  @models.push(model)
}
