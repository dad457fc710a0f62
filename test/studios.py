"""The large studios that the scripts in test/ and slow/ work on."""
import random
import time

from harness import deal_out, step

MAX_ASSETS, MAX_REFERENCES, MAX_HANDOFFS = 1_000_000, 250_000, 10_000
MAX_SIZE = 10**15 - 1
CAMERAS = [f"camera-{i}" for i in range(50)]


def create_set(server, source, folder):
    """Has Ann register the source and 100,000 photos in the folder, and link it to each of them."""
    photos = [f"{folder}{i}.jpg" for i in range(100_000)]
    server.create_many("ann", [f"REGISTER {name}" for name in [source, *photos]])
    server.create_many("ann", [f"LINK {source} {photo}" for photo in photos])


def frame_names(count):
    """Returns the longest names, shuffled, since the store finds them easiest in order.

    Each has a folder of its own, which gives SPACE the most to do.
    """
    return [f"frames/{i:0246}/f" for i in random.Random(1).sample(range(count), count)]


def shoot(server, frames):
    """Has the cameras register and size the frames, and chain them in this order."""
    with step(f"register {len(frames)} frames"):
        deal_out(server.expect_values, CAMERAS, [f"REGISTER {frame}" for frame in frames])
    with step("size them"):
        deal_out(server.expect_ok, CAMERAS, [f"SIZE {frame} {MAX_SIZE}" for frame in frames])
    with step("link each to both of its neighbors"):
        for neighbors in (frames[1:] + frames[-1:], frames[:1] + frames[:-1]):
            links = [f"LINK {a} {b}" for a, b in zip(frames, neighbors)]
            deal_out(server.expect_values, CAMERAS, links)


def wrap_full_quota(server, caller, last_hold):
    began = time.monotonic()
    with step(f"wrap {MAX_REFERENCES} holds"):
        assert server.send(caller, f"WRAP frames/ {last_hold}") == [f"OK {MAX_REFERENCES}"]
    assert time.monotonic() - began < 60
