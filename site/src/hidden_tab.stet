// A hidden tab doesn't follow changes, but that's when a rider is watching its title for their
// turn.
import tab

pub helper refreshing(is_waiting: Bool) {
  task refresh {
    run while is_waiting and not tab.visible

    loop {
      await sleep(10s)
      Server.refresh()
    }
  }
}
