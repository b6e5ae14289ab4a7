"""Ways for a script to say what it expects."""
import re
import sys


def expect(found, wanted):
    assert found == wanted, f"found {found!r}, but wanted {wanted!r}"


def check_seeds(check_seed, count):
    """Returns the result for each seed. A count on the command line replaces `count`."""
    results = []
    for seed in range(int(sys.argv[1]) if sys.argv[1:] else count):
        try:
            results.append(check_seed(seed))
        except Exception:
            print(f"seed {seed}")
            raise
    return results


def expect_each_kind(kinds, outputs):
    """Each kind is a pattern that some output has to match."""
    for kind in kinds:
        assert any(re.search(kind, output) for output in outputs), f"no plan had {kind}"
