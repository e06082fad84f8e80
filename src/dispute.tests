import ./samples { l_shaped, line, measured, network }

test "a dispute centers on the wrong reading, and is slight if the error is" {
  var lengths = measured(l_shaped(), "AB BC CD DE EF FA AD BD AC DF AE BF")
  error = each(9, 60)
  lengths[1].mm += error
  dispute = Dispute(shape.search(network(6, lengths)), 5)
  expect dispute.foremost.has(line("BC")) and not dispute.foremost.has(line("EF"))
  expect dispute.is_slight == (error == 9)
}
