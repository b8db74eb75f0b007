import tasks
import server/scenarios { run_command }
import ./chains { first_call, queue_call, top }
import ./offers { Need, Offer }
import ./races { Relay, during_relay, interrupt }

// Returns whether the call was refused.
fn look_once(chain: Chain, request: Request) -> Bool {
  var lookout = Lookout.new()
  lookout.refuse_if_hopeless(top, chain, request)
}

// Does what the caller of the one queued call does every so often.
fn look_for_queued_call() -> u8 {
  {
    address = tickets.list(top)[0].address
    chain = Chain.join(top, address.root) else panic("the chain is in use")
    request = chain.request_of(address.call) else panic("the call is queued")
    _ = look_once(chain, request)
    0
  } catch e {
    panic("{e}")
  }
}

test "a call isn't refused while its only worker is being replaced" with scenarios {
  scenarios.run(look_for_queued_call, autostart: false, () => {
    leaving = Offer.publish(top, ["coverage"])
    chain = Chain.create(top)
    _caller = queue_call(chain, first_call(chain))
    (_, arrived) = interrupt("", 30, () => {
      arriving = Offer.publish(top, ["coverage"])
      leaving.withdraw()
      arriving
    })

    expect chain.ending_of(chain.root) is none

    // Once there's no worker at all, it is.
    leaving.withdraw()
    if arrived is some(offer) { offer.withdraw() }
    _ = run_command("")
    expect chain.ending_of(chain.root)?.outcome == :no_worker
  })
}

test "a call isn't refused while its only worker is replaced twice" with chains {
  first = Offer.publish(top, ["coverage"])
  chain = Chain.create(top)
  request = first_call(chain)
  _caller = queue_call(chain, request)
  (is_refused, _) = simulate(
    only: [],
    () => tasks.all(
      () => look_once(chain, request),
      () => {
        second = Offer.publish(top, ["coverage"])
        first.withdraw()
        third = Offer.publish(top, ["coverage"])
        second.withdraw()
        third
      },
    ),
  )

  expect not is_refused
}

test "however workers come and go, a call isn't refused while one offers it" (runners: Relay)
    with chains {
  chain = Chain.create(top)
  request = first_call(chain)
  _caller = queue_call(chain, request)
  during_relay("coverage", runners, () => { _ = look_once(chain, request) })
  expect chain.ending_of(chain.root) is none
}

test "a call isn't too late while its only quick worker is being replaced" (runners: Relay)
    with chains {
  _slow = Offer.publish(top, ["coverage"], [Need { service: "coverage", time: 2h }])
  chain = Chain.create(top)
  request = first_call(chain)
  _caller = queue_call(chain, request)
  during_relay("coverage", runners, () => { _ = look_once(chain, request) })
  expect chain.ending_of(chain.root) is none
}
