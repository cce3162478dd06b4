<svg xmlns="http://www.w3.org/2000/svg" width="1000.0" height="688.1" viewBox="0 0 1000.0 688.1">
<path d="M369.0,135.0C386.6,152.7 404.3,170.4 422.0,188.1C440.4,206.5 458.8,224.9 477.2,243.3M522.8,288.8C541.2,307.2 559.6,325.7 578.0,344.1C596.4,362.5 614.8,380.9 633.2,399.3M678.7,444.8C697.1,463.2 715.5,481.6 733.9,500.0C751.6,517.7 769.3,535.4 787.0,553.1M838.6,601.3C868.0,623.1 900.1,633.9 923.0,611.1C953.0,581.0 924.8,534.9 889.9,500.0C871.5,481.6 853.1,463.2 834.7,444.8M789.1,399.3C770.7,380.9 752.3,362.5 733.9,344.1C715.5,325.7 697.1,307.2 678.7,288.8M633.2,243.3C614.8,224.9 596.4,206.5 578.0,188.1C560.3,170.4 542.6,152.7 524.9,135.0M466.5,87.2C426.1,69.4 377.1,77.0 344.1,110.1C325.7,128.5 307.2,146.9 288.8,165.3M243.3,210.9C224.9,229.3 206.5,247.7 188.1,266.1C170.4,283.8 152.7,301.5 135.0,319.2M87.2,377.6C69.4,418.0 77.0,466.9 110.1,500.0C128.3,518.2 146.5,536.3 164.7,554.5M221.6,601.0C262.1,618.7 311.0,611.1 344.1,578.0C362.5,559.6 380.9,541.2 399.3,522.8M444.8,477.2C463.2,458.8 481.6,440.4 500.0,422.0C518.4,403.6 536.8,385.2 555.2,366.8M600.7,321.3C619.1,302.9 637.5,284.5 655.9,266.1C674.3,247.7 692.8,229.3 711.2,210.9M756.7,165.3C775.1,146.9 793.5,128.5 811.9,110.1C846.8,75.2 892.9,47.0 923.0,77.0C945.8,99.9 935.0,132.0 913.2,161.4M865.0,213.0C847.3,230.7 829.6,248.4 811.9,266.1C793.5,284.5 775.1,302.9 756.7,321.3M711.2,366.8C692.8,385.2 674.3,403.6 655.9,422.0C637.5,440.4 619.1,458.8 600.7,477.2M555.2,522.8C536.8,541.2 518.4,559.6 500.0,578.0C466.9,611.1 418.0,618.7 377.6,601.0M319.2,553.1C301.5,535.4 283.8,517.7 266.1,500.0C247.7,481.6 229.3,463.2 210.9,444.8M165.3,399.3C146.9,380.9 128.5,362.5 110.1,344.1C77.0,311.0 69.4,262.1 87.2,221.6M133.6,164.7C151.8,146.5 169.9,128.3 188.1,110.1C221.2,77.0 270.1,69.4 310.5,87.2" fill="none" stroke="#1f2624" stroke-width="42.9"/>
<path d="M369.0,135.0C386.6,152.7 404.3,170.4 422.0,188.1C440.4,206.5 458.8,224.9 477.2,243.3M522.8,288.8C541.2,307.2 559.6,325.7 578.0,344.1C596.4,362.5 614.8,380.9 633.2,399.3M678.7,444.8C697.1,463.2 715.5,481.6 733.9,500.0C751.6,517.7 769.3,535.4 787.0,553.1M838.6,601.3C868.0,623.1 900.1,633.9 923.0,611.1C953.0,581.0 924.8,534.9 889.9,500.0C871.5,481.6 853.1,463.2 834.7,444.8M789.1,399.3C770.7,380.9 752.3,362.5 733.9,344.1C715.5,325.7 697.1,307.2 678.7,288.8M633.2,243.3C614.8,224.9 596.4,206.5 578.0,188.1C560.3,170.4 542.6,152.7 524.9,135.0M466.5,87.2C426.1,69.4 377.1,77.0 344.1,110.1C325.7,128.5 307.2,146.9 288.8,165.3M243.3,210.9C224.9,229.3 206.5,247.7 188.1,266.1C170.4,283.8 152.7,301.5 135.0,319.2M87.2,377.6C69.4,418.0 77.0,466.9 110.1,500.0C128.3,518.2 146.5,536.3 164.7,554.5M221.6,601.0C262.1,618.7 311.0,611.1 344.1,578.0C362.5,559.6 380.9,541.2 399.3,522.8M444.8,477.2C463.2,458.8 481.6,440.4 500.0,422.0C518.4,403.6 536.8,385.2 555.2,366.8M600.7,321.3C619.1,302.9 637.5,284.5 655.9,266.1C674.3,247.7 692.8,229.3 711.2,210.9M756.7,165.3C775.1,146.9 793.5,128.5 811.9,110.1C846.8,75.2 892.9,47.0 923.0,77.0C945.8,99.9 935.0,132.0 913.2,161.4M865.0,213.0C847.3,230.7 829.6,248.4 811.9,266.1C793.5,284.5 775.1,302.9 756.7,321.3M711.2,366.8C692.8,385.2 674.3,403.6 655.9,422.0C637.5,440.4 619.1,458.8 600.7,477.2M555.2,522.8C536.8,541.2 518.4,559.6 500.0,578.0C466.9,611.1 418.0,618.7 377.6,601.0M319.2,553.1C301.5,535.4 283.8,517.7 266.1,500.0C247.7,481.6 229.3,463.2 210.9,444.8M165.3,399.3C146.9,380.9 128.5,362.5 110.1,344.1C77.0,311.0 69.4,262.1 87.2,221.6M133.6,164.7C151.8,146.5 169.9,128.3 188.1,110.1C221.2,77.0 270.1,69.4 310.5,87.2" fill="none" stroke="#2f7f6f" stroke-width="30.9"/>
<path d="M213.0,135.0C230.7,152.7 248.4,170.4 266.1,188.1C284.5,206.5 302.9,224.9 321.3,243.3M366.8,288.8C385.2,307.2 403.6,325.7 422.0,344.1C440.4,362.5 458.8,380.9 477.2,399.3M522.8,444.8C541.2,463.2 559.6,481.6 578.0,500.0C595.7,517.7 613.4,535.4 631.0,553.1M689.5,601.0C729.9,618.7 778.8,611.1 811.9,578.0C830.1,559.8 848.2,541.6 866.4,523.5M912.8,466.5C930.6,426.1 923.0,377.1 889.9,344.1C871.5,325.7 853.1,307.2 834.7,288.8M789.1,243.3C770.7,224.9 752.3,206.5 733.9,188.1C716.2,170.4 698.5,152.7 680.8,135.0M622.4,87.2C582.0,69.4 533.1,77.0 500.0,110.1C481.6,128.5 463.2,146.9 444.8,165.3M399.3,210.9C380.9,229.3 362.5,247.7 344.1,266.1C325.7,284.5 307.2,302.9 288.8,321.3M243.3,366.8C224.9,385.2 206.5,403.6 188.1,422.0C170.4,439.7 152.7,457.4 135.0,475.1M86.8,526.7C65.0,556.1 54.2,588.2 77.0,611.1C107.1,641.1 153.2,612.9 188.1,578.0C206.5,559.6 224.9,541.2 243.3,522.8M288.8,477.2C307.2,458.8 325.7,440.4 344.1,422.0C362.5,403.6 380.9,385.2 399.3,366.8M444.8,321.3C463.2,302.9 481.6,284.5 500.0,266.1C518.4,247.7 536.8,229.3 555.2,210.9M600.7,165.3C619.1,146.9 637.5,128.5 655.9,110.1C689.0,77.0 737.9,69.4 778.4,87.2M835.3,133.6C853.5,151.8 871.7,169.9 889.9,188.1C923.0,221.2 930.6,270.1 912.8,310.5M865.0,369.0C847.3,386.6 829.6,404.3 811.9,422.0C793.5,440.4 775.1,458.8 756.7,477.2M711.2,522.8C692.8,541.2 674.3,559.6 655.9,578.0C622.9,611.1 573.9,618.7 533.5,601.0M475.1,553.1C457.4,535.4 439.7,517.7 422.0,500.0C403.6,481.6 385.2,463.2 366.8,444.8M321.3,399.3C302.9,380.9 284.5,362.5 266.1,344.1C247.7,325.7 229.3,307.2 210.9,288.8M165.3,243.3C146.9,224.9 128.5,206.5 110.1,188.1C75.2,153.2 47.0,107.1 77.0,77.0C99.9,54.2 132.0,65.0 161.4,86.8" fill="none" stroke="#1f2624" stroke-width="42.9"/>
<path d="M213.0,135.0C230.7,152.7 248.4,170.4 266.1,188.1C284.5,206.5 302.9,224.9 321.3,243.3M366.8,288.8C385.2,307.2 403.6,325.7 422.0,344.1C440.4,362.5 458.8,380.9 477.2,399.3M522.8,444.8C541.2,463.2 559.6,481.6 578.0,500.0C595.7,517.7 613.4,535.4 631.0,553.1M689.5,601.0C729.9,618.7 778.8,611.1 811.9,578.0C830.1,559.8 848.2,541.6 866.4,523.5M912.8,466.5C930.6,426.1 923.0,377.1 889.9,344.1C871.5,325.7 853.1,307.2 834.7,288.8M789.1,243.3C770.7,224.9 752.3,206.5 733.9,188.1C716.2,170.4 698.5,152.7 680.8,135.0M622.4,87.2C582.0,69.4 533.1,77.0 500.0,110.1C481.6,128.5 463.2,146.9 444.8,165.3M399.3,210.9C380.9,229.3 362.5,247.7 344.1,266.1C325.7,284.5 307.2,302.9 288.8,321.3M243.3,366.8C224.9,385.2 206.5,403.6 188.1,422.0C170.4,439.7 152.7,457.4 135.0,475.1M86.8,526.7C65.0,556.1 54.2,588.2 77.0,611.1C107.1,641.1 153.2,612.9 188.1,578.0C206.5,559.6 224.9,541.2 243.3,522.8M288.8,477.2C307.2,458.8 325.7,440.4 344.1,422.0C362.5,403.6 380.9,385.2 399.3,366.8M444.8,321.3C463.2,302.9 481.6,284.5 500.0,266.1C518.4,247.7 536.8,229.3 555.2,210.9M600.7,165.3C619.1,146.9 637.5,128.5 655.9,110.1C689.0,77.0 737.9,69.4 778.4,87.2M835.3,133.6C853.5,151.8 871.7,169.9 889.9,188.1C923.0,221.2 930.6,270.1 912.8,310.5M865.0,369.0C847.3,386.6 829.6,404.3 811.9,422.0C793.5,440.4 775.1,458.8 756.7,477.2M711.2,522.8C692.8,541.2 674.3,559.6 655.9,578.0C622.9,611.1 573.9,618.7 533.5,601.0M475.1,553.1C457.4,535.4 439.7,517.7 422.0,500.0C403.6,481.6 385.2,463.2 366.8,444.8M321.3,399.3C302.9,380.9 284.5,362.5 266.1,344.1C247.7,325.7 229.3,307.2 210.9,288.8M165.3,243.3C146.9,224.9 128.5,206.5 110.1,188.1C75.2,153.2 47.0,107.1 77.0,77.0C99.9,54.2 132.0,65.0 161.4,86.8" fill="none" stroke="#d9a441" stroke-width="30.9"/>
</svg>
