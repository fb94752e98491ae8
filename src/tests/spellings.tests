// Which spellings of a name, an address or a certificate's number count as the same.
import json
import tasks
import unicode
import server/test_db
import ../main
import ./direct_sql { rule_against_allocating }
import ./requests {
  Entry, add_body, add_entry, add_party, add_premises, batch_json, conflict, covered_again, handled,
  id_of, notice, offers, place_order, staff, suspend, suspensions_of, with_server,
}
import ./scene { certify, delivered_order, filled_order, open_shop }

with main

// Text that's pasted from a PDF or a web page often differs like this.
test "nothing is entered twice under two spellings that look the same" {
  with_server(() => {
    (sam, body_id, plant) =
      (add_party("sam", :supplier), add_body("HMC"), id_of(add_premises("Plant")))
    enter_each = [
      ("/bodies", `{"name":"NAME"}`),
      ("/premises", `{"name":"NAME","address":"Leeds"}`),
      ("/premises", `{"name":"Yard","address":"NAME"}`),
      ("/certificates", json.encode(Entry { body_id, premises_id: plant, number: "NAME" })),
      ("/batches", batch_json("NAME", [handled("slaughter", plant, 2, 2)], "lamb")),
    ]

    for (path, body) in enter_each {
      client = if path == "/bodies" { staff() } else { sam.client }
      expect client.post(path, body.replace("NAME", "Caf\u{e9} 17")).status() == 201
      for pasted in [
        "Caf\u{e9} 17\u{a0}",
        "Caf\u{e9}\u{a0}17",
        "Caf\u{e9}  17",
        "\u{feff}Caf\u{e9} \u{200b} 17\u{200e}",
        "Cafe\u{301} 17",
      ] {
        expect client.post(path, body.replace("NAME", pasted)).status() == 409
      }

      for (other, status) in [
        ("Cafe 17", 201),
        ("x".repeat(200), 201),
        ("x".repeat(201), 400),
        ("\u{200e}", 400),
      ] {
        expect client.post(path, body.replace("NAME", other)).status() == status
      }
    }
  })
}

test "punctuation in a body's name makes another body" {
  with_server(() => { expect add_body("HMC") != add_body("H.M.C.") })
}

// ## Fillers

// Whether it's a space, punctuation, a dash or invisible. Every sign in ASCII is typed as
// punctuation. Unicode files the last four elsewhere, but three look like dashes, and one is blank.
fn is_filler(c: Char) -> Bool {
  c.is_space()
    or unicode.category(c).label.starts_with("P")
    or unicode.category(c) is :control | :format
    or unicode.is_default_ignorable(c)
    or dashes.chunks(2).any(range => range[0] <= Int(c) <= range[1])
    or (c <= '~' and unicode.is_punctuation_or_symbol(c))
    or c is '\u{2d7}' | '\u{640}' | '\u{2796}' | '\u{2800}'
}

fn is_saved_as_filler(c: Char) -> Bool {
  unicode.nfc("{c}").char_list().all(part => is_filler(part))
}

const dashes: List<Int> = unicode.property_ranges("Dash") else panic("Unicode has that property")

// The database can't store U+0000.
type Storable = Char where it != '\u{0}'

const fillers: List<Char> =
  List.filled_by(0x10ffff, n => u32(n + 1)).filter_map(n => Char.of(n)).filter(c => is_filler(c))

fn all_fillers_in_runs() -> List<Text> {
  fillers.chunks(190).map(run => run.map(c => "{c}").join(""))
}

test "the database drops the fillers from a spelling, and no other character" {
  with_server(() => {
    dropped = test_db.rows("""
      select code from generate_series(1, 1114111) code
      where case when code not between 55296 and 57343 then spelling_key(chr(code)) = '' end
      """)
    expect dropped.flat_map(row => copy row) == fillers.map(c => some("{Int(c)}"))
  })
}

// ## Certificates' numbers

test "a number that's spaced or punctuated differently doesn't escape a suspension" {
  with_server(() => {
    shop = open_shop()
    (first, _) = (shop.abattoir.entry, certify(shop.entry("A17")))
    (_, batch) = shop.stock_store()
    order = delivered_order(shop.noor, batch, 5)
    id = id_of(suspend(first, 1))
    expect notice(id) == [order] and offers(order) == []

    for number in ["a 17.", "A\u{2013}17", "A-\u{200b}17"] {
      entry = certify(shop.entry(number))
      expect staff().get("/certificates/{entry}").text_at("number") == number
      expect suspensions_of(entry) == [id] and offers(order) == []
    }

    expect rule_against_allocating(place_order(shop.noor), batch, [shop.hmc])
      == "order_gets_covered_batch"
    _ = certify(shop.entry("A-170"))
    expect offers(order) == [batch] and covered_again(id) == [true]

    yard = id_of(add_premises("Yard"))
    entries =
      ["حلال-١", "حلال ١", "حلال-٢"].map(number => certify(shop.entry(number, premises: yard)))
    in_arabic = id_of(suspend(entries[0], 1))
    expect entries.map(entry => suspensions_of(entry)) == [[in_arabic], [in_arabic], []]
  })
}

test "a sign in ASCII is punctuation, and any other symbol isn't" {
  with_server(() => {
    shop = open_shop()
    (_, batch) = shop.stock_store()
    (order, id) = (filled_order(shop.noor, batch), id_of(suspend(shop.abattoir.entry, 1)))
    for number in ["A+17", "A|17"] {
      expect suspensions_of(certify(shop.entry(number))) == [id] and offers(order) == []
    }

    expect suspensions_of(certify(shop.entry("A€17"))) == [] and offers(order) == [batch]
  })
}

test "a suspension may fall on the days of an entry that's punctuated differently" {
  with_server(() => {
    (shop, yard) = (open_shop(), id_of(add_premises("Yard")))
    expired = certify(shop.entry("A-17", premises: yard).during(1, 10))
    _ = certify(shop.entry("A/17", premises: yard).during(11, 20))
    order = delivered_order(shop.noor, shop.slaughter(day: 13, premises: yard), 13)
    expect conflict(suspend(expired, 12, entry_only: true)) == "wrong_days"
    expect notice(id_of(suspend(expired, 12))) == [order]
  })
}

test "no space, punctuation or invisible character makes another certificate" {
  with_server(() => {
    shop = open_shop()
    id = id_of(suspend(certify(shop.entry("\u{c9}17")), 1))
    for run in all_fillers_in_runs() {
      expect suspensions_of(id_of(add_entry(shop.entry("e{run}\u{301}17")))) == [id]
    }
  })
}

test "any other character makes another certificate" (added: [Storable; 8]) {
  with_server(() => {
    shop = open_shop()
    id = id_of(suspend(certify(shop.entry("A17")), 1))
    for at, c in added {
      entry = id_of(add_entry(shop.entry("A1{c}7").during(1, at + 1)))
      expect suspensions_of(entry) == if is_saved_as_filler(c) { [id] } else { [] }
    }
  })
}

// ## Premises

test "premises can't be listed again with other spaces or punctuation" {
  with_server(() => {
    by = each(add_party("sam", :supplier).client, staff())
    expect add_premises("Dales Abattoir", "Mill Lane, Skipton", by).status() == 201
    expect conflict(add_premises("Dales Abattoir", "Mill Lane, Skipton.", by)) == "duplicate"
    expect conflict(add_premises("dales-abattoir", "Mill Lane Skipton", by)) == "duplicate"
    expect add_premises("Dales Abattoir", "2 Mill Lane, Skipton", by).status() == 201
    expect add_premises("Dales Abattoir Ltd", "Mill Lane, Skipton", by).status() == 201
    expect add_premises("Dales", "Abattoir, Mill Lane, Skipton", by).status() == 201
  })
}

test "no filler in a name or an address makes other premises" {
  with_server(() => {
    expect add_premises("Dales", "Ilkley").status() == 201
    for run in all_fillers_in_runs() {
      expect conflict(add_premises("da{run}les", "Ilkley")) == "duplicate"
      expect conflict(add_premises("Dales", "ILK{run}LEY")) == "duplicate"
    }
  })
}

test "of two listings at once, both are taken only if more than fillers set them apart" (
  added: Storable,
  is_in_name: Bool,
) {
  with_server(() => {
    other = if is_in_name { ("1{added}2", "3") } else { ("12", "3{added}") }
    listings = [("12", "3"), other]
    statuses = simulate(only: [], () => {
      tasks.map_index(2, i => add_premises(listings[i].0, listings[i].1).status())
    })

    expect statuses.sorted() == if is_saved_as_filler(added) { [201, 409] } else { [201, 201] }
  })
}
