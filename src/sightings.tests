import server/scenarios { kill, start }
import ./circle { correct, critique, deal_to, pass_time, post, sign_up, with_server }

with scenarios

test "a freed reference is dealt to anyone but those who posted it or were dealt it" {
  (poster, is_posted) = (each("ann", "di"), each(true, false))
  with_server(() => {
    (ann, di) = (sign_up("ann"), sign_up("di"))
    (writer, idler, holder) = (sign_up("bo"), sign_up("cy"), sign_up("ed"))
    first = post(ann, "heron.jpg")
    expect deal_to(writer) == [first] and deal_to(idler) == [first]
    _ = critique(writer, first)
    pass_time(48h)
    expect deal_to(holder) == [first]
    correct(ann, first, "moved.jpg")

    owner = if poster == "ann" { ann } else { di }
    second = post(owner, if is_posted { "%68eron.jpg" } else { "other.jpg" })
    if not is_posted { correct(owner, second, "%68eron.jpg") }
    kill()
    start([])
    for member in [ann, writer, idler] { expect deal_to(member) == [] }
    expect deal_to(holder) == [first] and deal_to(sign_up("flo")) == [first, second]

    // It's only the reference that they've had.
    correct(owner, second, "new.jpg")
    expect deal_to(writer) == [second]
  })
}

test "a reviewer has had each reference that their card showed, and no other" {
  with_server(() => {
    (ann, bo, di) = (sign_up("ann"), sign_up("bo"), sign_up("di"))
    picture = post(ann, "before")
    correct(ann, picture, "dealt")
    _ = deal_to(bo)
    for reference in ["held", "critiqued"] { correct(ann, picture, reference) }
    _ = critique(bo, picture)
    for reference in ["after", "last"] { correct(ann, picture, reference) }

    ids = ["dealt", "held", "critiqued", "before", "after"].map(reference => post(di, reference))
    expect deal_to(bo) == ids[3..] and deal_to(ann) == []
  })
}
