"""Gathers a script's faults, so that one run lists them all."""
faults = []


def expect(where, found, wanted):
    if found != wanted:
        faults.append(f"{where}: found {found}, and not {wanted}")


def finish():
    raise SystemExit("\n".join(faults) or 0)
