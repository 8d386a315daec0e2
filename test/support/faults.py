"""Collects the faults that a script finds, so that one run reports them all."""

faults = set()


def expect(is_right, fault):
    if not is_right:
        faults.add(fault)


def report():
    assert not faults, "\n".join(["", *sorted(faults)])
