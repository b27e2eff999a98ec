year,cpi
2025,4.4
2026,-3
2027,2
