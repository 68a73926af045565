import server/scenarios { wait }
import server/scenarios_disk { disk_store_rows }
import ./scenes { publish, set_reuse, with_server, withdraw_forms }

test "a form has spare room from the start, and again within a minute of spending it"
    with scenarios {
  with_server(() => {
    for form in ["w4", "w9"] { set_reuse(form, 60) }
    _ = publish("w4", "form.pdf", "wrong")
    expect disk_store_rows("spare_room").size == 2
    expect withdraw_forms(`{"form":"w4"}`).status() == 201
    expect disk_store_rows("spare_room").size == 1
    wait(1m)
    expect disk_store_rows("spare_room").size == 2
  })
}
