// Simulates how households combine errands and form habits across shopping centers.
