"""Notebooks for the scripts to open."""

USUAL_RECIPES = [[("Silica", 60), ("Clay", 40)], [("Silica", 1), ("Whiting", 3)], [("Clay", 199), ("Cobalt", 1)]]


def notebook(recipes, divisions, grams, scale):
    """Returns an unfired notebook, as it's saved."""
    return {
        "bases": {
            corner: {"ingredients": [{"name": name, "amount": amount} for name, amount in recipe]}
            for corner, recipe in zip("abc", recipes)
        },
        "rounds": [{
            "triangle": {"least_a": 0, "least_b": 0, "least_c": 0,
                         "spacing": 13_063_680 // divisions, "divisions": divisions},
            "batch": {"size": grams, "scale": scale},
        }],
    }


def from_corners(saved, water=80, spare=10):
    mixing = {"way": "corner_batches", "water": water, "spare": spare}
    return {**saved, "rounds": [{**it, "mixing": mixing} for it in saved["rounds"]]}
