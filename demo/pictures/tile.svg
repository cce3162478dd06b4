<svg xmlns="http://www.w3.org/2000/svg" width="1000.0" height="1000.0" viewBox="0 0 1000.0 1000.0">
<path d="M318.0,116.2C330.0,129.8 339.5,144.7 339.5,162.7C339.5,186.2 323.3,206.7 323.3,230.2C323.3,257.8 345.5,278.0 365.1,297.6C381.0,313.6 396.9,329.5 412.8,345.4M452.2,384.8C468.2,400.7 484.1,416.6 500.0,432.5C515.9,448.5 531.8,464.4 547.8,480.3M587.2,519.7C603.1,535.6 619.0,551.5 634.9,567.5C650.8,583.4 666.7,599.3 682.7,615.2M722.1,654.6C738.0,670.5 753.9,686.4 769.8,702.4C789.4,722.0 809.6,744.2 837.3,744.2C855.3,744.2 870.2,734.7 883.8,722.7M924.6,673.4C940.0,638.4 933.4,596.1 904.7,567.5C888.8,551.5 872.9,535.6 857.0,519.7M817.6,480.3C801.7,464.4 785.7,448.5 769.8,432.5C753.9,416.6 738.0,400.8 722.1,384.9M682.7,345.4C666.7,329.5 650.8,313.6 634.9,297.6C619.0,281.7 603.1,265.8 587.2,249.9M547.8,210.5C531.8,194.6 515.9,178.6 500.0,162.7C484.7,147.4 469.4,132.1 454.1,116.8M403.7,75.5C368.7,60.0 326.3,66.6 297.6,95.3C281.7,111.2 265.8,127.1 249.9,143.0M209.4,182.9C195.8,195.0 180.8,204.5 162.7,204.5C135.1,204.5 114.9,182.3 95.3,162.7C65.1,132.5 40.6,92.7 66.7,66.7C86.4,46.9 114.2,56.2 139.6,75.1M184.3,116.8C199.6,132.1 214.9,147.4 230.2,162.7C249.8,182.3 272.0,202.5 272.0,230.2C272.0,248.3 262.5,263.2 250.4,276.9M210.4,317.4C194.5,333.3 178.6,349.2 162.7,365.1C147.4,380.4 132.1,395.7 116.8,411.0M75.4,461.6C60.0,496.5 66.6,538.8 95.3,567.5C114.9,587.0 135.1,609.3 162.7,609.3C180.8,609.3 195.8,599.7 209.4,587.6M249.9,547.8C265.8,531.8 281.7,515.9 297.6,500.0C313.6,484.1 329.5,468.2 345.4,452.2M384.8,412.8C400.7,396.9 416.6,381.0 432.5,365.1C448.5,349.2 464.4,333.3 480.3,317.3M519.7,277.9C535.6,262.0 551.5,246.1 567.5,230.2C583.4,214.3 599.3,198.3 615.2,182.4M654.6,143.0C670.5,127.1 686.4,111.2 702.4,95.3C731.0,66.6 773.5,60.0 808.5,75.5M857.6,115.6C873.3,131.3 889.0,147.0 904.7,162.7C933.4,191.4 940.0,233.7 924.6,268.6M883.8,318.0C870.2,330.0 855.3,339.5 837.3,339.5C813.8,339.5 793.3,323.3 769.8,323.3C742.2,323.3 722.0,345.5 702.4,365.1C686.4,381.0 670.5,396.9 654.6,412.8M615.2,452.2C599.3,468.2 583.4,484.1 567.5,500.0C551.5,515.9 535.6,531.8 519.7,547.8M480.3,587.2C464.4,603.1 448.5,619.0 432.5,634.9C416.6,650.8 400.7,666.7 384.8,682.7M345.4,722.1C329.5,738.0 313.6,753.9 297.6,769.8C278.0,789.4 255.8,809.6 255.8,837.3C255.8,855.3 265.3,870.2 277.3,883.8M326.6,924.6C361.6,940.0 403.9,933.4 432.5,904.7C448.5,888.8 464.4,872.9 480.3,857.0M519.7,817.6C535.6,801.7 551.5,785.7 567.5,769.8C583.4,753.9 599.2,738.0 615.1,722.1M654.6,682.7C670.5,666.7 686.4,650.8 702.4,634.9C718.3,619.0 734.2,603.1 750.1,587.2M789.5,547.8C805.4,531.8 821.4,515.9 837.3,500.0C852.6,484.7 867.9,469.4 883.2,454.1M924.5,403.7C940.0,368.7 933.4,326.3 904.7,297.6C888.8,281.7 872.9,265.8 857.0,249.9M817.1,209.4C805.0,195.8 795.5,180.8 795.5,162.7C795.5,135.1 817.7,114.9 837.3,95.3C867.5,65.1 907.3,40.6 933.3,66.7C953.1,86.4 943.8,114.2 924.9,139.6M883.2,184.3C867.9,199.6 852.6,214.9 837.3,230.2C817.7,249.8 797.5,272.0 769.8,272.0C751.7,272.0 736.8,262.5 723.1,250.4M682.6,210.4C666.7,194.5 650.8,178.6 634.9,162.7C619.6,147.4 604.3,132.1 589.0,116.8M538.4,75.4C503.5,60.0 461.2,66.6 432.5,95.3C413.0,114.9 390.7,135.1 390.7,162.7C390.7,180.8 400.3,195.8 412.4,209.4M452.2,249.9C468.2,265.8 484.1,281.7 500.0,297.6C515.9,313.6 531.8,329.5 547.8,345.4M587.2,384.8C603.1,400.7 619.0,416.6 634.9,432.5C650.8,448.5 666.7,464.4 682.7,480.3M722.1,519.7C738.0,535.6 753.9,551.5 769.8,567.5C785.7,583.4 801.7,599.3 817.6,615.2M857.0,654.6C872.9,670.5 888.8,686.4 904.7,702.4C933.4,731.0 940.0,773.5 924.5,808.5M884.4,857.6C868.7,873.3 853.0,889.0 837.3,904.7C808.6,933.4 766.3,940.0 731.4,924.6M682.0,883.8C670.0,870.2 660.5,855.3 660.5,837.3C660.5,813.8 676.7,793.3 676.7,769.8C676.7,742.2 654.5,722.0 634.9,702.4C619.0,686.4 603.1,670.5 587.2,654.6M547.8,615.2C531.8,599.3 515.9,583.4 500.0,567.5C484.1,551.5 468.2,535.6 452.2,519.7M412.8,480.3C396.9,464.4 381.0,448.5 365.1,432.5C349.2,416.6 333.3,400.7 317.3,384.8M277.9,345.4C262.0,329.5 246.1,313.6 230.2,297.6C210.6,278.0 190.4,255.8 162.7,255.8C144.7,255.8 129.8,265.3 116.2,277.3M75.4,326.6C60.0,361.6 66.6,403.9 95.3,432.5C111.2,448.5 127.1,464.4 143.0,480.3M182.4,519.7C198.3,535.6 214.3,551.5 230.2,567.5C246.1,583.4 262.0,599.2 277.9,615.1M317.3,654.6C333.3,670.5 349.2,686.4 365.1,702.4C381.0,718.3 396.9,734.2 412.8,750.1M452.2,789.5C468.2,805.4 484.1,821.4 500.0,837.3C515.3,852.6 530.6,867.9 545.9,883.2M596.3,924.5C631.3,940.0 673.7,933.4 702.4,904.7C718.3,888.8 734.2,872.9 750.1,857.0M790.6,817.1C804.2,805.0 819.2,795.5 837.3,795.5C864.9,795.5 885.1,817.7 904.7,837.3C934.9,867.5 959.4,907.3 933.3,933.3C913.6,953.1 885.8,943.8 860.4,924.9M815.7,883.2C800.4,867.9 785.1,852.6 769.8,837.3C750.2,817.7 728.0,797.5 728.0,769.8C728.0,751.7 737.5,736.8 749.6,723.1M789.6,682.6C805.5,666.7 821.4,650.8 837.3,634.9C852.6,619.6 867.9,604.3 883.2,589.0M924.6,538.4C940.0,503.5 933.4,461.2 904.7,432.5C885.1,413.0 864.9,390.7 837.3,390.7C819.2,390.7 804.2,400.3 790.6,412.4M750.1,452.2C734.2,468.2 718.3,484.1 702.4,500.0C686.4,515.9 670.5,531.8 654.6,547.8M615.2,587.2C599.3,603.1 583.4,619.0 567.5,634.9C551.5,650.8 535.6,666.7 519.7,682.7M480.3,722.1C464.4,738.0 448.5,753.9 432.5,769.8C416.6,785.7 400.7,801.7 384.8,817.6M345.4,857.0C329.5,872.9 313.6,888.8 297.6,904.7C269.0,933.4 226.5,940.0 191.5,924.5M142.4,884.4C126.7,868.7 111.0,853.0 95.3,837.3C66.6,808.6 60.0,766.3 75.4,731.4M116.2,682.0C129.8,670.0 144.7,660.5 162.7,660.5C186.2,660.5 206.7,676.7 230.2,676.7C257.8,676.7 278.0,654.5 297.6,634.9C313.6,619.0 329.5,603.1 345.4,587.2M384.8,547.8C400.7,531.8 416.6,515.9 432.5,500.0C448.5,484.1 464.4,468.2 480.3,452.2M519.7,412.8C535.6,396.9 551.5,381.0 567.5,365.1C583.4,349.2 599.3,333.3 615.2,317.3M654.6,277.9C670.5,262.0 686.4,246.1 702.4,230.2C722.0,210.6 744.2,190.4 744.2,162.7C744.2,144.7 734.7,129.8 722.7,116.2M673.4,75.4C638.4,60.0 596.1,66.6 567.5,95.3C551.5,111.2 535.6,127.1 519.7,143.0M480.3,182.4C464.4,198.3 448.5,214.3 432.5,230.2C416.6,246.1 400.8,262.0 384.9,277.9M345.4,317.3C329.5,333.3 313.6,349.2 297.6,365.1C281.7,381.0 265.8,396.9 249.9,412.8M210.5,452.2C194.6,468.2 178.6,484.1 162.7,500.0C147.4,515.3 132.1,530.6 116.8,545.9M75.5,596.3C60.0,631.3 66.6,673.7 95.3,702.4C111.2,718.3 127.1,734.2 143.0,750.1M182.9,790.6C195.0,804.2 204.5,819.2 204.5,837.3C204.5,864.9 182.3,885.1 162.7,904.7C132.5,934.9 92.7,959.4 66.7,933.3C46.9,913.6 56.2,885.8 75.1,860.4M116.8,815.7C132.1,800.4 147.4,785.1 162.7,769.8C182.3,750.2 202.5,728.0 230.2,728.0C248.3,728.0 263.2,737.5 276.9,749.6M317.4,789.6C333.3,805.5 349.2,821.4 365.1,837.3C380.4,852.6 395.7,867.9 411.0,883.2M461.6,924.6C496.5,940.0 538.8,933.4 567.5,904.7C587.0,885.1 609.3,864.9 609.3,837.3C609.3,819.2 599.7,804.2 587.6,790.6M547.8,750.1C531.8,734.2 515.9,718.3 500.0,702.4C484.1,686.4 468.2,670.5 452.2,654.6M412.8,615.2C396.9,599.3 381.0,583.4 365.1,567.5C349.2,551.5 333.3,535.6 317.3,519.7M277.9,480.3C262.0,464.4 246.1,448.5 230.2,432.5C214.3,416.6 198.3,400.7 182.4,384.8M143.0,345.4C127.1,329.5 111.2,313.6 95.3,297.6C66.6,269.0 60.0,226.5 75.5,191.5M115.6,142.4C131.3,126.7 147.0,111.0 162.7,95.3C191.4,66.6 233.7,60.0 268.6,75.4" fill="none" stroke="#1f2624" stroke-width="37.1"/>
<path d="M318.0,116.2C330.0,129.8 339.5,144.7 339.5,162.7C339.5,186.2 323.3,206.7 323.3,230.2C323.3,257.8 345.5,278.0 365.1,297.6C381.0,313.6 396.9,329.5 412.8,345.4M452.2,384.8C468.2,400.7 484.1,416.6 500.0,432.5C515.9,448.5 531.8,464.4 547.8,480.3M587.2,519.7C603.1,535.6 619.0,551.5 634.9,567.5C650.8,583.4 666.7,599.3 682.7,615.2M722.1,654.6C738.0,670.5 753.9,686.4 769.8,702.4C789.4,722.0 809.6,744.2 837.3,744.2C855.3,744.2 870.2,734.7 883.8,722.7M924.6,673.4C940.0,638.4 933.4,596.1 904.7,567.5C888.8,551.5 872.9,535.6 857.0,519.7M817.6,480.3C801.7,464.4 785.7,448.5 769.8,432.5C753.9,416.6 738.0,400.8 722.1,384.9M682.7,345.4C666.7,329.5 650.8,313.6 634.9,297.6C619.0,281.7 603.1,265.8 587.2,249.9M547.8,210.5C531.8,194.6 515.9,178.6 500.0,162.7C484.7,147.4 469.4,132.1 454.1,116.8M403.7,75.5C368.7,60.0 326.3,66.6 297.6,95.3C281.7,111.2 265.8,127.1 249.9,143.0M209.4,182.9C195.8,195.0 180.8,204.5 162.7,204.5C135.1,204.5 114.9,182.3 95.3,162.7C65.1,132.5 40.6,92.7 66.7,66.7C86.4,46.9 114.2,56.2 139.6,75.1M184.3,116.8C199.6,132.1 214.9,147.4 230.2,162.7C249.8,182.3 272.0,202.5 272.0,230.2C272.0,248.3 262.5,263.2 250.4,276.9M210.4,317.4C194.5,333.3 178.6,349.2 162.7,365.1C147.4,380.4 132.1,395.7 116.8,411.0M75.4,461.6C60.0,496.5 66.6,538.8 95.3,567.5C114.9,587.0 135.1,609.3 162.7,609.3C180.8,609.3 195.8,599.7 209.4,587.6M249.9,547.8C265.8,531.8 281.7,515.9 297.6,500.0C313.6,484.1 329.5,468.2 345.4,452.2M384.8,412.8C400.7,396.9 416.6,381.0 432.5,365.1C448.5,349.2 464.4,333.3 480.3,317.3M519.7,277.9C535.6,262.0 551.5,246.1 567.5,230.2C583.4,214.3 599.3,198.3 615.2,182.4M654.6,143.0C670.5,127.1 686.4,111.2 702.4,95.3C731.0,66.6 773.5,60.0 808.5,75.5M857.6,115.6C873.3,131.3 889.0,147.0 904.7,162.7C933.4,191.4 940.0,233.7 924.6,268.6M883.8,318.0C870.2,330.0 855.3,339.5 837.3,339.5C813.8,339.5 793.3,323.3 769.8,323.3C742.2,323.3 722.0,345.5 702.4,365.1C686.4,381.0 670.5,396.9 654.6,412.8M615.2,452.2C599.3,468.2 583.4,484.1 567.5,500.0C551.5,515.9 535.6,531.8 519.7,547.8M480.3,587.2C464.4,603.1 448.5,619.0 432.5,634.9C416.6,650.8 400.7,666.7 384.8,682.7M345.4,722.1C329.5,738.0 313.6,753.9 297.6,769.8C278.0,789.4 255.8,809.6 255.8,837.3C255.8,855.3 265.3,870.2 277.3,883.8M326.6,924.6C361.6,940.0 403.9,933.4 432.5,904.7C448.5,888.8 464.4,872.9 480.3,857.0M519.7,817.6C535.6,801.7 551.5,785.7 567.5,769.8C583.4,753.9 599.2,738.0 615.1,722.1M654.6,682.7C670.5,666.7 686.4,650.8 702.4,634.9C718.3,619.0 734.2,603.1 750.1,587.2M789.5,547.8C805.4,531.8 821.4,515.9 837.3,500.0C852.6,484.7 867.9,469.4 883.2,454.1M924.5,403.7C940.0,368.7 933.4,326.3 904.7,297.6C888.8,281.7 872.9,265.8 857.0,249.9M817.1,209.4C805.0,195.8 795.5,180.8 795.5,162.7C795.5,135.1 817.7,114.9 837.3,95.3C867.5,65.1 907.3,40.6 933.3,66.7C953.1,86.4 943.8,114.2 924.9,139.6M883.2,184.3C867.9,199.6 852.6,214.9 837.3,230.2C817.7,249.8 797.5,272.0 769.8,272.0C751.7,272.0 736.8,262.5 723.1,250.4M682.6,210.4C666.7,194.5 650.8,178.6 634.9,162.7C619.6,147.4 604.3,132.1 589.0,116.8M538.4,75.4C503.5,60.0 461.2,66.6 432.5,95.3C413.0,114.9 390.7,135.1 390.7,162.7C390.7,180.8 400.3,195.8 412.4,209.4M452.2,249.9C468.2,265.8 484.1,281.7 500.0,297.6C515.9,313.6 531.8,329.5 547.8,345.4M587.2,384.8C603.1,400.7 619.0,416.6 634.9,432.5C650.8,448.5 666.7,464.4 682.7,480.3M722.1,519.7C738.0,535.6 753.9,551.5 769.8,567.5C785.7,583.4 801.7,599.3 817.6,615.2M857.0,654.6C872.9,670.5 888.8,686.4 904.7,702.4C933.4,731.0 940.0,773.5 924.5,808.5M884.4,857.6C868.7,873.3 853.0,889.0 837.3,904.7C808.6,933.4 766.3,940.0 731.4,924.6M682.0,883.8C670.0,870.2 660.5,855.3 660.5,837.3C660.5,813.8 676.7,793.3 676.7,769.8C676.7,742.2 654.5,722.0 634.9,702.4C619.0,686.4 603.1,670.5 587.2,654.6M547.8,615.2C531.8,599.3 515.9,583.4 500.0,567.5C484.1,551.5 468.2,535.6 452.2,519.7M412.8,480.3C396.9,464.4 381.0,448.5 365.1,432.5C349.2,416.6 333.3,400.7 317.3,384.8M277.9,345.4C262.0,329.5 246.1,313.6 230.2,297.6C210.6,278.0 190.4,255.8 162.7,255.8C144.7,255.8 129.8,265.3 116.2,277.3M75.4,326.6C60.0,361.6 66.6,403.9 95.3,432.5C111.2,448.5 127.1,464.4 143.0,480.3M182.4,519.7C198.3,535.6 214.3,551.5 230.2,567.5C246.1,583.4 262.0,599.2 277.9,615.1M317.3,654.6C333.3,670.5 349.2,686.4 365.1,702.4C381.0,718.3 396.9,734.2 412.8,750.1M452.2,789.5C468.2,805.4 484.1,821.4 500.0,837.3C515.3,852.6 530.6,867.9 545.9,883.2M596.3,924.5C631.3,940.0 673.7,933.4 702.4,904.7C718.3,888.8 734.2,872.9 750.1,857.0M790.6,817.1C804.2,805.0 819.2,795.5 837.3,795.5C864.9,795.5 885.1,817.7 904.7,837.3C934.9,867.5 959.4,907.3 933.3,933.3C913.6,953.1 885.8,943.8 860.4,924.9M815.7,883.2C800.4,867.9 785.1,852.6 769.8,837.3C750.2,817.7 728.0,797.5 728.0,769.8C728.0,751.7 737.5,736.8 749.6,723.1M789.6,682.6C805.5,666.7 821.4,650.8 837.3,634.9C852.6,619.6 867.9,604.3 883.2,589.0M924.6,538.4C940.0,503.5 933.4,461.2 904.7,432.5C885.1,413.0 864.9,390.7 837.3,390.7C819.2,390.7 804.2,400.3 790.6,412.4M750.1,452.2C734.2,468.2 718.3,484.1 702.4,500.0C686.4,515.9 670.5,531.8 654.6,547.8M615.2,587.2C599.3,603.1 583.4,619.0 567.5,634.9C551.5,650.8 535.6,666.7 519.7,682.7M480.3,722.1C464.4,738.0 448.5,753.9 432.5,769.8C416.6,785.7 400.7,801.7 384.8,817.6M345.4,857.0C329.5,872.9 313.6,888.8 297.6,904.7C269.0,933.4 226.5,940.0 191.5,924.5M142.4,884.4C126.7,868.7 111.0,853.0 95.3,837.3C66.6,808.6 60.0,766.3 75.4,731.4M116.2,682.0C129.8,670.0 144.7,660.5 162.7,660.5C186.2,660.5 206.7,676.7 230.2,676.7C257.8,676.7 278.0,654.5 297.6,634.9C313.6,619.0 329.5,603.1 345.4,587.2M384.8,547.8C400.7,531.8 416.6,515.9 432.5,500.0C448.5,484.1 464.4,468.2 480.3,452.2M519.7,412.8C535.6,396.9 551.5,381.0 567.5,365.1C583.4,349.2 599.3,333.3 615.2,317.3M654.6,277.9C670.5,262.0 686.4,246.1 702.4,230.2C722.0,210.6 744.2,190.4 744.2,162.7C744.2,144.7 734.7,129.8 722.7,116.2M673.4,75.4C638.4,60.0 596.1,66.6 567.5,95.3C551.5,111.2 535.6,127.1 519.7,143.0M480.3,182.4C464.4,198.3 448.5,214.3 432.5,230.2C416.6,246.1 400.8,262.0 384.9,277.9M345.4,317.3C329.5,333.3 313.6,349.2 297.6,365.1C281.7,381.0 265.8,396.9 249.9,412.8M210.5,452.2C194.6,468.2 178.6,484.1 162.7,500.0C147.4,515.3 132.1,530.6 116.8,545.9M75.5,596.3C60.0,631.3 66.6,673.7 95.3,702.4C111.2,718.3 127.1,734.2 143.0,750.1M182.9,790.6C195.0,804.2 204.5,819.2 204.5,837.3C204.5,864.9 182.3,885.1 162.7,904.7C132.5,934.9 92.7,959.4 66.7,933.3C46.9,913.6 56.2,885.8 75.1,860.4M116.8,815.7C132.1,800.4 147.4,785.1 162.7,769.8C182.3,750.2 202.5,728.0 230.2,728.0C248.3,728.0 263.2,737.5 276.9,749.6M317.4,789.6C333.3,805.5 349.2,821.4 365.1,837.3C380.4,852.6 395.7,867.9 411.0,883.2M461.6,924.6C496.5,940.0 538.8,933.4 567.5,904.7C587.0,885.1 609.3,864.9 609.3,837.3C609.3,819.2 599.7,804.2 587.6,790.6M547.8,750.1C531.8,734.2 515.9,718.3 500.0,702.4C484.1,686.4 468.2,670.5 452.2,654.6M412.8,615.2C396.9,599.3 381.0,583.4 365.1,567.5C349.2,551.5 333.3,535.6 317.3,519.7M277.9,480.3C262.0,464.4 246.1,448.5 230.2,432.5C214.3,416.6 198.3,400.7 182.4,384.8M143.0,345.4C127.1,329.5 111.2,313.6 95.3,297.6C66.6,269.0 60.0,226.5 75.5,191.5M115.6,142.4C131.3,126.7 147.0,111.0 162.7,95.3C191.4,66.6 233.7,60.0 268.6,75.4" fill="none" stroke="#2f7f6f" stroke-width="26.7"/>
</svg>
