// These tests start the real main when it can't have service.lock.
import io
import server/scenarios { main_host, wait }
import ./hub { boot, launches, long_probation, trust, with_hub }

with scenarios

test "an earlier launch that never dies only holds up the trusted version for a while" {
  with_hub(() => {
    trust(["good"])
    _lock = io.lock("hub/service.lock", 0s)
    wrapper = boot(long_probation)
    wait(9s)
    expect launches(wrapper).is_empty()
    wait(2s)
    expect launches(wrapper) == ["1: good"]
  })
}

test "the trusted version starts though its lock can't be opened" {
  with_hub(() => {
    trust(["good"])
    main_host().edit_disk(disk => disk.denied = ["hub/service.lock"])
    wrapper = boot(long_probation)
    wait(1s)
    expect launches(wrapper) == ["1: good"]
  })
}
