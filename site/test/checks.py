"""What every script checks its answers with."""


def expect_equal(found, wanted):
    assert found == wanted, f"found  {found!s:.600}\nwanted {wanted!s:.600}"
