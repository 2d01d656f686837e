# The older module needs no packages.
# files: legacy/tour_pricing.py
