test "nothing is made up for a member that a rig leaves out" (status: Status) {
  whole = json.parse(json.encode(status))
  members = whole.root().entries().map(each => "\"{each.name}\":{each.value.json()}")
  for left_out in members {
    sent = "\{{members.filter(each => each != left_out).join(",")}}"
    if json.try_decode<Status>(sent) is some(taken) { expect json.encode(taken) == sent }
  }
}
