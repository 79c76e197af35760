import server/scenarios
import ../share/grade { Grade }
import ./main { play }
import ./mill { add_buyer, ege, inspector, manager, pazar }

with scenarios

test "an inspector can't see or change a buyer" {
  play(() => {
    (elif, murat) = (inspector(), manager())
    id = add_buyer(murat, ege)
    seen = Seen.of(murat.send(Server.buyers.list())[0])
    expect elif.send(Server.buyers.list()) fails e
      and e.message == "Only a manager can work with buyers, prices and plans."
    expect add_buyer(elif, ege) fails e and e.kind is :forbidden
    expect elif.send(Server.buyers.change(id, Edit.of(ege, pazar))) fails e and e.kind is :forbidden
    expect elif.send(Server.buyers.set_paused(id, true)) fails e and e.kind is :forbidden
    expect elif.send(Server.buyers.delete(seen)) fails e and e.kind is :forbidden
  })
}

test "two buyers can't share a name, and nor can a buyer's grades" {
  play(() => {
    murat = manager()
    _ = add_buyer(murat, ege)
    expect add_buyer(murat, Terms { ..pazar, name: "EGE " }) fails e
      and e.message == "There's already a buyer called Ege."
    twice = Terms { ..pazar, grades: [pazar.grades[0], Grade { ..pazar.grades[0], id: 2 }] }
    expect add_buyer(murat, twice) fails e and e.field == "grades[1].name"
  })
}

test "a manager doesn't overwrite or delete a colleague's change that they haven't seen" {
  play(() => {
    (murat, selin) = (manager(), manager("Selin"))
    id = add_buyer(murat, ege)
    seen = Seen.of(selin.send(Server.buyers.list())[0])
    _ = murat.send(Server.buyers.change(id, Edit.of(ege, pazar)))
    expect selin.send(Server.buyers.change(id, Edit.of(ege, Terms {
      ..ege,
      name: "Ege A.Ş.",
    }))) fails e and e.code == "changed_elsewhere"

    expect selin.send(Server.buyers.delete(seen)) fails e and e.code == "changed_elsewhere"
  })
}
