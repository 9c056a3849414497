def total(prices, discount=0.15):
    kept = [price for price in prices if price > 0]
    return round(sum(kept) * (1 - discount), 2)

print(total([19.99, 5, 120]))
