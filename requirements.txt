# files: legacy/seller_pricing.py
