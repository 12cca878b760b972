// Carries a donor's records over to a corrected description of its model.
part of donor

// The steps that were promised may be wrong under the new description, so no promise is kept.
// Any new rows are added at `number`.
pub fn Donor.revised(self, take model: Model, number: Int) -> Donor {
  proved require model.is_well_formed()
  claim result.name == @name and result.promises.is_empty()
  claim adds_corrected_rows(result.history, @history, @device, result.device)
  claim result.device.model == old model
  claim result.device.corrects(@device) and result.device.recalls(@device)

  device = @device.revised(model)
  history = handover.corrected_rows(@history, @device, device, number)
  Donor { name: @name, device, history }
}
