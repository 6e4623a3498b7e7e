# files: legacy/saved_filters.py
