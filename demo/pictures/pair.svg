<svg xmlns="http://www.w3.org/2000/svg" width="1000.0" height="500.2" viewBox="0 0 1000.0 500.2">
<path d="M238.7,251.5C199.6,258.8 160.9,269.3 128.5,246.6C64.3,201.8 27.1,126.2 73.3,80.0C123.9,29.4 204.9,54.0 259.9,114.1M290.1,171.5C292.2,195.6 284.8,222.0 277.1,246.6C240.3,364.5 177.4,482.3 88.6,437.8C30.7,408.9 49.6,328.8 108.1,266.3M162.2,219.8C200.4,191.4 241.1,166.4 277.1,135.2C340.2,80.4 450.4,50.8 473.3,119.3C496.2,188.0 394.9,231.2 313.1,243.3" fill="none" stroke="#1f2624" stroke-width="35.2"/>
<path d="M238.7,251.5C199.6,258.8 160.9,269.3 128.5,246.6C64.3,201.8 27.1,126.2 73.3,80.0C123.9,29.4 204.9,54.0 259.9,114.1M290.1,171.5C292.2,195.6 284.8,222.0 277.1,246.6C240.3,364.5 177.4,482.3 88.6,437.8C30.7,408.9 49.6,328.8 108.1,266.3M162.2,219.8C200.4,191.4 241.1,166.4 277.1,135.2C340.2,80.4 450.4,50.8 473.3,119.3C496.2,188.0 394.9,231.2 313.1,243.3" fill="none" stroke="#2f7f6f" stroke-width="25.3"/>
<path d="M709.9,171.5C707.8,195.6 715.2,222.0 722.9,246.6C759.7,364.5 822.6,482.3 911.4,437.8C969.3,408.9 950.4,328.8 891.9,266.3M837.8,219.8C799.6,191.4 758.9,166.4 722.9,135.2C659.8,80.4 549.6,50.8 526.7,119.3C503.8,188.0 605.1,231.2 686.9,243.3M761.3,251.5C800.4,258.8 839.1,269.3 871.5,246.6C935.7,201.8 972.9,126.2 926.7,80.0C876.1,29.4 795.1,54.0 740.1,114.1" fill="none" stroke="#1f2624" stroke-width="35.2"/>
<path d="M709.9,171.5C707.8,195.6 715.2,222.0 722.9,246.6C759.7,364.5 822.6,482.3 911.4,437.8C969.3,408.9 950.4,328.8 891.9,266.3M837.8,219.8C799.6,191.4 758.9,166.4 722.9,135.2C659.8,80.4 549.6,50.8 526.7,119.3C503.8,188.0 605.1,231.2 686.9,243.3M761.3,251.5C800.4,258.8 839.1,269.3 871.5,246.6C935.7,201.8 972.9,126.2 926.7,80.0C876.1,29.4 795.1,54.0 740.1,114.1" fill="none" stroke="#d9a441" stroke-width="25.3"/>
</svg>
