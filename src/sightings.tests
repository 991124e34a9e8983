import tasks
import server/saved_state
import server/scenarios { kill, start }
import ./circle {
  correct, critique, deal_to, pass_time, post, references_held_by, sign_up, try_critique,
  with_server, cards_in, is_refused, log_in, raise_flag, references_flagged, try_deciding, try_post,
}
import ./corrections
import ./samples { add_deal, noon, picture_by }

with scenarios

test "a freed reference is dealt to anyone but those who posted it or were dealt it" {
  (poster, is_posted) = (each("ann", "di"), each(true, false))
  with_server(() => {
    (ann, di) = (sign_up("ann"), sign_up("di"))
    (writer, idler, holder) = (sign_up("bo"), sign_up("cy"), sign_up("ed"))
    first = post(ann, "heron.jpg")
    expect deal_to(writer) == [first] and deal_to(idler) == [first]
    _ = critique(writer, first)
    pass_time(48h)
    expect deal_to(holder) == [first]
    correct(ann, first, "moved.jpg")

    owner = if poster == "ann" { ann } else { di }
    second = post(owner, if is_posted { "%68eron.jpg" } else { "other.jpg" })
    if not is_posted { correct(owner, second, "%68eron.jpg") }
    kill()
    start([])
    for member in [ann, writer, idler] { expect deal_to(member) == [] }
    expect deal_to(holder) == [first] and deal_to(sign_up("flo")) == [first, second]

    // It's only the reference that they've had.
    correct(owner, second, "new.jpg")
    expect deal_to(writer) == [second]
  })
}

test "a reviewer has had each reference that their card showed, and no other" {
  with_server(() => {
    (ann, bo, di) = (sign_up("ann"), sign_up("bo"), sign_up("di"))
    picture = post(ann, "before")
    correct(ann, picture, "dealt")
    _ = deal_to(bo)
    for reference in ["held", "critiqued"] { correct(ann, picture, reference) }
    _ = critique(bo, picture)
    for reference in ["after", "last"] { correct(ann, picture, reference) }

    ids = ["dealt", "held", "critiqued", "before", "after"].map(reference => post(di, reference))
    expect deal_to(bo) == ids[3..] and deal_to(ann) == []
  })
}

test "a card doesn't follow a correction to a reference that its holder has had" {
  with_server(() => {
    (ann, bo, cy, di) = (sign_up("ann"), sign_up("bo"), sign_up("cy"), sign_up("di"))
    first = post(ann, "heron")
    _ = deal_to(bo)
    _ = critique(bo, first)
    correct(ann, first, "moved")
    _ = ann.post("/pictures/{first}/close", "")

    second = post(di, "gull")
    holders = [ann, bo, cy]
    hands = holders.map(holder => holder.post("/hand", "").body)
    correct(di, second, "heron")
    expect holders.flat_map(references_held_by) == ["gull", "gull", "heron"]
    expect bo.get("/hand").body == hands[1] and di.get("/pictures/{second}").int_at("pending") == 3
    correct(di, second, "%68eron")
    expect holders.flat_map(references_held_by) == ["gull", "gull", "%68eron"]

    // A card may go back to a reference that it showed itself.
    for reference in ["tern", "gull"] {
      correct(di, second, reference)
      expect holders.flat_map(references_held_by) == List<Text>.filled(3, reference)
    }

    correct(di, second, "heron")
    expect try_critique(bo, second).status() == 201
  })
}

test "two references that are swapped stay wrong on the cards of someone who holds both" {
  with_server(() => {
    (ann, bo, cy, host) = (sign_up("ann"), sign_up("bo"), sign_up("cy"), log_in("host"))
    heron = try_post(ann, "egret.jpg", "Heron").text_at("id")
    egret = try_post(ann, "heron.jpg", "Egret").text_at("id")
    expect deal_to(bo) == [heron, egret]
    correct(ann, heron, "tmp")
    correct(ann, egret, "egret.jpg")
    correct(ann, heron, "heron.jpg")
    expect references_held_by(bo) == ["tmp", "heron.jpg"]
    expect deal_to(cy) == [heron, egret] and references_held_by(cy) == ["heron.jpg", "egret.jpg"]

    flag = raise_flag(bo, "pictures", heron)
    expect references_flagged(host) == [("tmp", some("heron.jpg"))]
    expect try_deciding(host, flag, "uphold").status() == 200
    for reference in ["tmp", "heron.jpg"] {
      expect is_refused(try_post(ann, reference), "already_posted")
    }

    for holder in [bo, cy] { expect cards_in(holder.get("/hand")) == [egret] }
    expect references_held_by(bo) == ["heron.jpg"] and references_held_by(cy) == ["egret.jpg"]
  })
}

test "a draw that races a correction doesn't show one reference twice" {
  with_server(() => {
    (ann, bo, di) = (sign_up("ann"), sign_up("bo"), sign_up("di"))
    first = post(ann, "heron")
    _ = deal_to(bo)
    _ = critique(bo, first)
    second = post(di, "gull")
    correct(ann, first, "moved")
    _ = simulate(only: [], () => tasks.all(() => correct(di, second, "heron"), () => deal_to(bo)))
    expect references_held_by(bo) is [] | ["gull"]
  })
}

test "an older picture is respelled while it's held by someone who has had its twin" {
  var before = State {}
  before.pictures.insert("heron", picture_by("ann", "h(1)"))
  add_deal(edit before, "bo")
  before.older_sightings.put(("bo", fingerprint_of("h%281%29"), ""), "twin")

  var after = copy before, tx = saved_state.fake_tx("ann", noon)
  _ = corrections.set_reference(edit after, "ann", "heron", "./h(1)")
  saved_state.run_rules(before, after, edit tx)
  expect tx.broken_rule is none and after.shown_on(("bo", "heron")) == "h(1)"
}
