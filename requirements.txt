# files: legacy/admissions.py
