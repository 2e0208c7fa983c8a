from statistics import NormalDist


def chance_between(low, high, sigma):
    if sigma == 0:  # NormalDist has no cdf for a variable that doesn't vary.
        return 1.0 if low <= 0 <= high else 0.0
    gap = NormalDist(0, sigma)
    return gap.cdf(high) - gap.cdf(low)


def chances_between(low, high, sigmas):
    return [chance_between(low, high, sigma) for sigma in sigmas]
