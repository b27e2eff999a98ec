year,cpi,earnings
2025,1.7,4.1
2026,-0.4,1.9
2027,3.8,4.8
