import server/scenarios
import ./account { signed_in }
import ./main { play }
import ./people { resident }

test "only the superintendent can list a machine, and no two share a name" with scenarios {
  play(() => {
    (admin, ann) = (signed_in("admin"), resident("Ann"))
    adding = Server.machines.add(:washer, Details { name: "Washer 1", usual_minutes: 30 })
    expect ann.send(adding) fails e and e.kind is :forbidden
    _ = admin.send(adding)

    twin = Server.machines.add(:dryer, Details { name: " washer 1", usual_minutes: 45 })
    expect admin.send(twin) fails e and e.message == "Another machine has that name."
    expect ann.send(Server.machines.list()).map(it => "{it.details.name}") == ["Washer 1"]
  })
}
