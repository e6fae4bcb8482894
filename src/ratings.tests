import server/scenarios { anonymous }
import ./account { signed_in }
import ./shop { in_shop }

test "a square lists its own ratings, with the worst standing one first" with scenarios {
  in_shop(shop => {
    _ = shop.rate(shop.ann, 2000, 10, :clean, "first")
    _ = shop.rate(shop.bo, 2000, 10, :rough, "second")
    mistake = shop.rate(shop.ann, 2000, 10, :damaging, "third")
    _ = shop.rate(shop.dale, 2000, 10, :clean, "fourth")
    _ = shop.rate(shop.ann, 2000, 15, :damaging, "another feed")
    _ = shop.rate(shop.ann, 3000, 10, :damaging, "another speed")
    shop.ann.send(Server.ratings.withdraw(mistake))

    listed = shop.ratings_at(2000, 10)
    expect listed.map(it => it.note) == ["second", "fourth", "first", "third"]
    expect listed.map(it => it.author) == ["bo", "dale", "ann", "ann"]
    expect listed.map(it => it.is_standing) == [true, true, true, false]
    expect listed.map(it => it.may_withdraw) == [false, false, true, false]
  })
}

test "not even a foreman or an admin can withdraw someone else's rating" with scenarios {
  in_shop(shop => {
    id = shop.rate(shop.ann, 2000, 10, :damaging)
    for other in [copy shop.bo, copy shop.dale, signed_in("admin")] {
      expect other.send(Server.ratings.withdraw(id)) fails e
        and e.message == "Only the person who gave a rating can withdraw it."
    }

    expect anonymous().send(Server.ratings.withdraw(id)) fails e and e.kind is :signed_out
    expect shop.ratings_at(2000, 10)[0].is_standing
  })
}

test "withdrawing a rating twice is harmless" with scenarios {
  in_shop(shop => {
    id = shop.rate(shop.ann, 2000, 10, :damaging)
    for _ in 0..2 { shop.ann.send(Server.ratings.withdraw(id)) }
    expect shop.ratings_at(2000, 10).map(it => it.is_standing) == [false]
    expect shop.ann.send(Server.ratings.withdraw("nothing")) fails e and e.kind is :not_found
  })
}

test "a visitor can't rate, and nobody can rate off the grid" with scenarios {
  in_shop(shop => {
    expect shop.rate(anonymous(), 2000, 10, :clean) fails e and e.kind is :signed_out
    expect shop.rate(shop.ann, 2500, 10, :clean) fails e
      and e.message.contains("aren't on this grid")
    expect shop.rate(shop.ann, 2000, 11, :clean) fails e
      and e.message.contains("aren't on this grid")
  })
}
